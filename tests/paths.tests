import ./helpers/hosts { Host, boot, boot_host, plug, seen }

test "a path crosses into a mount, and .. leads back out" {
  var Host { table, task } = boot()
  usb = plug(edit table, task, "usb", "/media/usb")
  table.make_folders(task, "/media/usb/photos/2026")
  expect seen(table, task, "/media") == "disk:/media"
  expect seen(table, task, "/media/usb") == "usb:/"
  expect seen(table, task, "media//usb/./photos/2026/") == "usb:/photos/2026"
  expect seen(table, task, "/media/usb/photos/..") == "usb:/"
  expect seen(table, task, "/media/usb/..") == "disk:/media"
  expect seen(table, task, "/../../media") == "disk:/media"
  expect table.resolve(task, "/media/usb/photos").mount == usb
}

test "a path with a missing folder leads nowhere" {
  var Host { table, task } = boot()
  table.make_folders(task, "/a/b")
  expect table.resolve(task, each("", "/b", "/a/B", "/a/c/..", "/a/b/...")) fails :no_such_folder
  expect table.make_folders(task, "") fails :no_such_folder
}

test "a mount hides what's under it, and the latest is on top" {
  var Host { table, task } = boot()
  table.make_folders(task, "/mnt/old")
  _ = plug(edit table, task, "first", "/mnt")
  _ = plug(edit table, task, "second", "/mnt")
  expect seen(table, task, "/mnt") == "second:/" and seen(table, task, "/mnt/..") == "disk:/"
  expect table.resolve(task, "/mnt/old") fails :no_such_folder
}

test "a mount on / becomes the root, and .. doesn't get under it" {
  var Host { table, task } = boot()
  table.make_folders(task, "/secret")
  _ = plug(edit table, task, "jail", "/")
  expect seen(table, task, each("/", "/..", "/../..")) == "jail:/"
  expect table.resolve(task, "/../secret") fails :no_such_folder
}

test "a volume that's mounted twice has the same folders in both places" {
  var Host { table, task } = boot()
  usb = table.add_volume("usb")
  for path in ["/a", "/b"] {
    table.make_folders(task, path)
    _ = table.mount(task, usb, path)
  }

  table.make_folders(task, "/a/photos")
  (a, b) = (table.resolve(task, "/a/photos"), table.resolve(task, "/b/photos"))
  expect a.volume == b.volume and a.folder == b.folder and a.mount != b.mount
  expect table.volume_name(b.volume) == "usb"
}

test "the root and covered mounts count toward the limit" {
  var Host { table, task } = boot(limit: 3)
  _ = plug(edit table, task, "first", "/mnt")
  _ = plug(edit table, task, "second", "/mnt")
  expect plug(edit table, task, "third", "/mnt") fails :over_limit(_, 3)
  expect seen(table, task, "/mnt") == "second:/"
}

test "a saved table refuses to describe a folder that was made after the saving" {
  var Host { table, task } = boot_host()
  saved = copy table
  table.make_folders(task, "/new")
  (later, earlier) = (table.resolve(task, "/new"), table.resolve(task, "/media"))
  expect table.describe(later) == "disk:/new"
  expect saved.describe(later) fails :no_such_folder
  expect saved.describe(earlier) == "disk:/media"
}
