import ./helpers/hosts { Host, boot_shared, layout, plug, seen }

test "an unmount reaches peers and followers, but not a private view" {
  var Host { table, task } = boot_shared()
  _ = plug(edit table, task, "usb", "/mnt")
  (peer, follower) = (table.fork(task, :copy_view), table.fork(task, :follow))
  loner = table.fork(task, :isolate)
  table.unmount(peer, "/mnt")
  expect layout(table, each(task, peer, follower)) == "/=disk:/"
  expect layout(table, loner) == "/=disk:/ /mnt=usb:/"
}

test "a follower's unmount doesn't reach its source, and nor does the end of a peer's view" {
  var Host { table, task } = boot_shared()
  _ = plug(edit table, task, "usb", "/mnt")
  _ = plug(edit table, task, "card", "/mnt/card")
  (peer, follower) = (table.fork(task, :copy_view), table.fork(task, :follow))
  table.detach(follower, "/mnt")
  table.exit(peer)
  expect layout(table, task) == "/=disk:/ /mnt=usb:/ /mnt/card=card:/"
}

test "a copy that's in use is detached, and doesn't block its source" {
  var Host { table, task } = boot_shared()
  child = table.fork(task, :follow)
  _ = plug(edit table, task, "usb", "/mnt")
  table.change_folder(child, "/mnt")
  here = table.resolve(child, ".")

  table.unmount(task, "/mnt")
  expect layout(table, child) == "/=disk:/" and seen(table, child, ".") == "usb:/"
  expect table.users(here.mount) == 1 and table.mount_count(here.volume) == 1
  table.exit(child)
  expect table.mount_count(here.volume) == 0
}

test "a follower's own mount on top of a copy stays where it is" {
  var Host { table, task } = boot_shared()
  child = table.fork(task, :follow)
  _ = plug(edit table, task, "first", "/mnt")
  _ = plug(edit table, task, "second", "/mnt")
  _ = plug(edit table, child, "mask", "/mnt")
  table.unmount(task, "/mnt")
  expect layout(table, child) == "/=disk:/ /mnt=first:/ /mnt=mask:/"
  table.unmount(task, "/mnt")
  expect layout(table, child) == "/=disk:/ /mnt=mask:/"
}

test "a follower's own mount in place of a copy stays too" {
  var Host { table, task } = boot_shared()
  child = table.fork(task, :follow)
  _ = plug(edit table, task, "usb", "/mnt")
  table.unmount(child, "/mnt")
  _ = plug(edit table, child, "mask", "/mnt")
  table.unmount(task, "/mnt")
  expect seen(table, child, "/mnt") == "mask:/"
}

test "a detached tree goes everywhere, but for the copies that hold someone's own mount" {
  var Host { table, task } = boot_shared()
  (plain, builder) = (table.fork(task, :follow), table.fork(task, :follow))
  for (name, path) in [("usb", "/mnt"), ("a", "/mnt/a"), ("b", "/mnt/b")] {
    _ = plug(edit table, task, name, path)
  }

  _ = plug(edit table, builder, "own", "/mnt/a/own")
  table.detach(task, "/mnt")
  expect layout(table, each(task, plain)) == "/=disk:/"
  expect layout(table, builder) == "/=disk:/ /mnt=usb:/ /mnt/a=a:/ /mnt/a/own=own:/"
}
