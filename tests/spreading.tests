import ./helpers/hosts { Host, boot_shared, layout, plug, refusal_of, seen }

test "a new drive reaches peers and followers, but not a private view" {
  var Host { table, task } = boot_shared()
  peer = table.fork(task, :copy_view)
  follower = table.fork(task, :follow)
  loner = table.fork(task, :isolate)
  _ = plug(edit table, peer, "usb", "/mnt")
  _ = plug(edit table, task, "card", "/mnt/card")
  expect layout(table, each(task, peer, follower)) == "/=disk:/ /mnt=usb:/ /mnt/card=card:/"
  expect layout(table, loner) == "/=disk:/"
}

test "a mount never gets out of a follower or a private view" {
  var Host { table, task } = boot_shared()
  sibling = table.fork(task, :follow)
  child = table.fork(task, each(:follow, :isolate))
  _ = plug(edit table, task, "usb", "/mnt")
  if each(false, true) { table.set_propagation(child, "/", :shared) }
  _ = plug(edit table, child, "scratch", each("/", "/tmp", "/mnt", "/mnt/in"))
  expect layout(table, each(task, sibling)) == "/=disk:/ /mnt=usb:/"
}

test "a shared follower passes on its source's mounts and its own, and only downward" {
  var Host { table, task } = boot_shared()
  middle = table.fork(task, :follow)
  table.set_propagation(middle, "/", :shared)
  (twin, inner) = (table.fork(middle, :copy_view), table.fork(middle, :follow))

  _ = plug(edit table, task, "usb", "/mnt")
  _ = plug(edit table, twin, "card", "/mnt/card")
  _ = plug(edit table, inner, "scratch", "/mnt/tmp")
  expect layout(table, task) == "/=disk:/ /mnt=usb:/"
  expect layout(table, each(middle, twin)) == "/=disk:/ /mnt=usb:/ /mnt/card=card:/"
  expect layout(table, inner) == "/=disk:/ /mnt=usb:/ /mnt/card=card:/ /mnt/tmp=scratch:/"
}

test "a private tree in a shared view gets nothing" {
  var Host { table, task } = boot_shared()
  _ = plug(edit table, task, "home", "/home")
  peer = table.fork(task, :copy_view)
  table.set_propagation(peer, "/home", :private)
  _ = plug(edit table, task, "usb", each("/home", "/home/usb"))
  _ = plug(edit table, task, "card", "/mnt")
  expect layout(table, peer) == "/=disk:/ /home=home:/ /mnt=card:/"
}

test "a mount that arrives goes under the follower's own" {
  var Host { table, task } = boot_shared()
  child = table.fork(task, :follow)
  _ = plug(edit table, child, "mask", "/mnt")
  _ = plug(edit table, task, "first", "/mnt")
  _ = plug(edit table, task, "second", "/mnt")
  expect layout(table, child) == "/=disk:/ /mnt=first:/ /mnt=second:/ /mnt=mask:/"
  expect seen(table, child, "/mnt") == "mask:/"
  table.unmount(child, "/mnt")
  expect seen(table, child, "/mnt") == "second:/"
}

test "one full view stops a mount everywhere, and is named" {
  var Host { table, task } = boot_shared()
  children = List.filled_by(3, _ => table.fork(task, :follow))
  full = children[each(0..3)]
  table.set_limit(full, 1)
  refusal = refusal_of(() => { _ = plug(edit table, task, "usb", "/mnt") })
  expect refusal == "view {table.view(full).id} would have more mounts than its limit of 1"
  expect layout(table, task) == "/=disk:/"
  expect children.all(child => layout(table, child) == "/=disk:/")

  table.set_limit(full, 2)
  _ = plug(edit table, task, "usb", "/mnt")
  expect children.all(child => seen(table, child, "/mnt") == "usb:/")
}

test "a full view that the mount wouldn't reach doesn't stop it" {
  var Host { table, task } = boot_shared()
  loner = table.fork(task, :isolate)
  table.set_limit(loner, 1)
  expect plug(edit table, task, "usb", "/mnt") succeeds
}
