import mounts { Propagation }
import ./helpers/hosts { Host, boot, boot_host, boot_shared, layout, plug, seen }

test "a bind shows a folder somewhere else, with just the mounts that are inside it" {
  var Host { table, task } = boot()
  _ = plug(edit table, task, "usb", "/home/ann/usb")
  _ = plug(edit table, task, "other", "/home/bo")
  for path in ["/all", "/flat"] { table.make_folders(task, path) }
  _ = table.bind(task, "/home/ann", "/all")
  _ = table.bind(task, "/home/ann", "/flat", recursive: false)
  expect seen(table, task, "/all/usb") == "usb:/" and table.view(task).mounts == 6
  expect seen(table, task, "/flat/usb") == "disk:/home/ann/usb"
  expect seen(table, task, "/all/..") == "disk:/"
}

// With enough of those mounts, the bind goes through its own view's list and not the folders.
test "a bind takes the same mounts, however many another view has inside its source" {
  var Host { table, task } = boot()
  other = table.fork(task, :isolate)
  for i in 0..each(0, 20) { _ = plug(edit table, other, "theirs", "/src/{i}") }
  for path in ["/src", "/all"] { table.make_folders(task, path) }
  table.change_folder(task, "/src")
  for (name, path) in [("a", "x/y"), ("b", "x/y/in"), ("c", "x/y"), ("out", "/o"), ("on", ".")] {
    _ = plug(edit table, task, name, path)
  }

  _ = table.bind(task, ".", "/all")
  expect layout(table, task)
    == "/=disk:/ /all=disk:/src /all/x/y=a:/ /all/x/y=c:/ /all/x/y/in=b:/ /o=out:/ "
      + "/src=on:/ /src/x/y=a:/ /src/x/y=c:/ /src/x/y/in=b:/"
}

test "a folder that's bound on / is a root that still gets new drives" {
  var Host { table, task } = boot_shared()
  table.make_folders(task, "/srv/jail")
  child = table.fork(task, :follow)
  _ = table.bind(child, "/srv/jail", "/")
  table.change_folder(child, "/")
  _ = plug(edit table, task, "usb", "/srv/jail/usb")
  expect seen(table, child, each("/..", "../..")) == "disk:/srv/jail"
  expect seen(table, child, "/usb") == "usb:/" and seen(table, task, "/") == "disk:/"
}

test "a bind of a shared folder is a peer, which gets only what's mounted in that folder" {
  var Host { table, task } = boot_shared()
  for path in ["/a", "/b"] { table.make_folders(task, path) }
  _ = table.bind(task, "/a", "/b")
  _ = plug(edit table, task, "outside", "/c")
  _ = plug(edit table, task, "usb", "/b/usb")
  expect layout(table, task) == "/=disk:/ /a/usb=usb:/ /b=disk:/a /b/usb=usb:/ /c=outside:/"
  table.unmount(task, "/a/usb")
  expect layout(table, task) == "/=disk:/ /b=disk:/a /c=outside:/"
}

test "a mount on a bind of a shared / covers the root of the host and its followers" {
  var Host { table, task: host } = boot_host()
  follower = table.fork(host, :follow)
  _ = table.bind(host, "/", "/jail")
  _ = plug(edit table, host, "image", "/jail")
  for task in [host, follower] { expect seen(table, task, "/") == "image:/" }
  expect table.unmount(host, "/jail") fails :no_such_folder
  table.unmount(host, "/")
  for task in [host, follower] { expect seen(table, task, "/media") == "disk:/media" }
}

test "detaching a bind leaves the original's mounts, however the two are linked" {
  var Host { table, task } = boot_shared()
  _ = plug(edit table, task, "usb", "/media/usb")
  table.make_folders(task, "/jail")
  _ = table.bind(task, "/media", "/jail")
  table.set_propagation(task, "/jail", each(Propagation.all))
  table.detach(task, "/jail")
  expect layout(table, task) == "/=disk:/ /media/usb=usb:/"
}

test "a mount passes through a group that doesn't show its folder" {
  var Host { table, task } = boot_shared()
  for path in ["/a", "/narrow"] { table.make_folders(task, path) }
  middle = table.fork(task, :follow)
  table.set_propagation(middle, "/", :shared)
  inner = table.fork(middle, :follow)
  _ = table.bind(middle, "/a", "/narrow")
  table.set_propagation(middle, "/", :private, recursive: false)

  _ = plug(edit table, task, "usb", "/mnt")
  _ = plug(edit table, task, "card", "/mnt/card")
  expect layout(table, middle) == "/=disk:/ /narrow=disk:/a"
  expect seen(table, inner, "/mnt/card") == "card:/"
}

test "every copy in a view counts toward its limit" {
  var Host { table, task } = boot_shared(limit: 3)
  for path in ["/a", "/b"] { table.make_folders(task, path) }
  _ = table.bind(task, "/a", "/b")
  expect plug(edit table, task, "usb", "/a/usb") fails :over_limit(_, 3)
  table.set_limit(task, 4)
  expect plug(edit table, task, "usb", "/a/usb") succeeds
}

// Each of n peers gets a copy of all n mounts, until the limit stops it.
test "binding a shared root inside itself multiplies its mounts" {
  var Host { table, task } = boot_shared(limit: 100_000)
  for i in 0..5 { table.make_folders(task, "/tmp/{i}") }
  for i, size in [2, 6, 42, 1806] {
    _ = table.bind(task, "/", "/tmp/{i}")
    expect table.view(task).mounts == size
  }

  expect table.bind(task, "/", "/tmp/4") fails :over_limit(_, 100_000)
  expect table.view(task).mounts == 1806
}

test "a detached mount can't be bound back into a view" {
  var Host { table, task } = boot()
  _ = plug(edit table, task, "usb", "/mnt")
  table.change_folder(task, "/mnt")
  table.detach(task, "/mnt")
  expect table.bind(task, ".", "/mnt") fails :detached
}
