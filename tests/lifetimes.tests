import ./helpers/hosts { Host, boot, plug, seen }

test "an unmount uncovers what was there, and makes room in the view" {
  var Host { table, task } = boot(limit: 3)
  _ = plug(edit table, task, "first", "/mnt")
  second = plug(edit table, task, "second", "/mnt")
  table.unmount(task, "/mnt")
  expect seen(table, task, "/mnt") == "first:/" and table.users(second) is none

  third = plug(edit table, task, "third", "/mnt")
  expect third != second and table.users(second) is none
  table.unmount(task, "/mnt")
  table.unmount(task, "/mnt")
  expect seen(table, task, "/mnt") == "disk:/mnt"
  expect table.unmount(task, "/mnt") fails :not_a_mount_point
  expect table.unmount(task, "/") fails :view_root
  expect table.detach(task, "/") fails :view_root
}

test "a mount that's in use, or has another inside it, can't be unmounted" {
  var Host { table, task } = boot()
  _ = plug(edit table, task, "usb", "/mnt")
  hold = table.hold(task, "/mnt")
  expect table.unmount(task, "/mnt") fails :busy
  table.release(hold)

  table.change_folder(task, "/mnt")
  expect table.unmount(task, "/mnt") fails :busy
  table.change_folder(task, "..")

  _ = plug(edit table, task, "card", "/mnt/card")
  expect table.unmount(task, "/mnt") fails :busy
  table.unmount(task, "/mnt/card")
  expect table.unmount(task, "/mnt") succeeds
}

test "a detached mount lives until its last user leaves" {
  var Host { table, task } = boot()
  usb = plug(edit table, task, "usb", "/mnt")
  table.make_folders(task, "/mnt/photos")
  (first, second) = (table.hold(task, "/mnt/photos"), table.hold(task, "/mnt"))
  table.change_folder(task, "/mnt")
  volume = table.held(first).volume

  table.detach(task, "/mnt")
  expect seen(table, task, "/mnt") == "disk:/mnt" and not table.is_attached(usb)
  expect table.path_of(usb) is none
  expect table.users(usb) == 3 and table.describe(table.held(first)) == "usb:/photos"
  expect seen(table, task, "photos") == "usb:/photos" and seen(table, task, "..") == "usb:/"

  table.release(first)
  expect table.release(first) fails :unknown_hold
  table.change_folder(task, "photos")
  expect table.users(usb) == 2
  table.change_folder(task, "/")
  expect table.users(usb) == 1 and table.mount_count(volume) == 1
  expect table.remove_volume(volume) fails :busy

  table.release(second)
  expect table.users(usb) is none and table.mount_count(volume) == 0
  table.remove_volume(volume)
  expect table.mount(task, volume, "/mnt") fails :unknown_volume
}

test "a lone user can move about in a detached mount, but can't mount there" {
  var Host { table, task } = boot()
  usb = plug(edit table, task, "usb", "/mnt")
  table.change_folder(task, "/mnt")
  table.detach(task, "/mnt")
  table.make_folders(task, "photos")
  table.change_folder(task, "photos")
  expect table.users(usb) == 1
  expect plug(edit table, task, "card", ".") fails :detached
  expect table.detach(task, "..") fails :detached
}

test "each mount of a detached tree has its own count" {
  var Host { table, task } = boot()
  outer = plug(edit table, task, "outer", "/a")
  covered = plug(edit table, task, "covered", "/a/b")
  inner = plug(edit table, task, "inner", "/a/b")
  table.change_folder(task, "/a/b")
  table.detach(task, "/a")
  expect table.users(outer) is none and table.users(covered) is none and table.users(inner) == 1
  expect seen(table, task, "..") == "inner:/"
}

test "a working folder stays where it is when it's covered" {
  var Host { table, task } = boot()
  table.make_folders(task, "/mnt/old")
  table.change_folder(task, "/mnt")
  _ = plug(edit table, task, "first", ".")
  _ = plug(edit table, task, "second", ".")
  expect seen(table, task, "old") == "disk:/mnt/old" and seen(table, task, "/mnt") == "second:/"
  table.unmount(task, ".")
  expect seen(table, task, "/mnt") == "first:/"
}
