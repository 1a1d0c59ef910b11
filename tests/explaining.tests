import mounts { Refusal }
import ./helpers/hosts { Host, boot, boot_host, boot_shared, plug, refusal_of }
import ./helpers/scenes { start_sandbox }

test "a mount that a task asked for is explained by its request" {
  var Host { table, task } = boot()
  usb = plug(edit table, task, "usb", "/mnt")
  for path in ["/mnt/photos", "/all"] { table.make_folders(task, path) }
  _ = table.bind(task, "/", "/all")
  expect table.why(task, "/").request.task == task
  expect "{table.why(task, "/")}" == "task 1 booted with it as the root of view 1"
  expect "{table.why(task, "/mnt/photos")}" == "task 1 mounted it on /mnt in view 1"
  expect "{table.why(task, each("/all", "/all/mnt"))}" == "task 1 bound / on /all in view 1"
  table.unmount(task, "/mnt")
  expect table.explain(usb) is none
}

test "a mount that spread says where from, even after that view has gone" {
  var Host { table, task } = boot_shared()
  (peer, follower) = (table.fork(task, :copy_view), table.fork(task, :follow))
  if each(false, true) { table.set_propagation(follower, "/", :shared) }
  _ = plug(edit table, peer, "usb", "/mnt")
  table.exit(peer)

  asked = "task 2 mounted it on /mnt in view 2"
  expect "{table.why(task, "/mnt")}" == "{asked}; it spread to a peer of group 1 in view 1"
  expect "{table.why(follower, "/mnt")}" == "{asked}; it flowed to a follower of group 1 in view 3"
}

test "a route names the group that was mounted in, and not one above or below it" {
  var Host { table, task } = boot_shared()
  middle = table.fork(task, :follow)
  table.set_propagation(middle, "/", :shared)
  (peer, bottom) = (table.fork(middle, :copy_view), table.fork(middle, :follow))
  table.set_propagation(bottom, "/", :shared)
  groups = [task, middle, bottom].map(each => table.list(each)[0].group else panic("it's shared"))

  _ = plug(edit table, middle, "usb", "/usb")
  expect table.why(peer, "/usb").route == :to_peer(groups[1])
  expect table.why(bottom, "/usb").route == :to_follower(groups[1])

  _ = plug(edit table, task, "card", "/card")
  expect table.why(each(middle, peer, bottom), "/card").route == :to_follower(groups[0])
}

test "a fork's copy says how the original came, and which fork made it" {
  var Host { table, task } = boot_shared()
  follower = table.fork(task, :follow)
  _ = plug(edit table, task, "usb", "/mnt")
  child = table.fork(follower, :isolate)
  grandchild = table.fork(child, :copy_view)

  came = "{table.why(follower, "/mnt")}"
  expect "{table.why(child, "/mnt")}" == "{came}; task 2 forked with a copy of view 2"
  expect "{table.why(grandchild, "/mnt")}"
    == "{came}; forks carried it to view 3; task 3 forked with a copy of view 3"
}

test "an explanation gives a path as the task wrote it" {
  var Host { table, task: host } = boot_host()
  follower = table.fork(host, :follow)
  table.change_folder(host, "/media")
  _ = plug(edit table, host, "usb", "./usb/")
  asked = "task 1 mounted it on ./usb/ in view 1"
  expect "{table.why(host, "/media/usb")}" == asked
  expect "{table.why(follower, "/media/usb")}"
    == "{asked}; it flowed to a follower of group 1 in view 2"
}

test "a refusal says what's wrong" {
  Host { table, task } = boot()
  messages: List<(Refusal, Text)> = [
    (:unknown_task, "there's no such task"),
    (:unknown_volume, "there's no such volume"),
    (:unknown_hold, "there's no such hold"),
    (:no_such_folder, "there's no such folder"),
    (:not_a_mount_point, "nothing is mounted on that folder"),
    (:detached, "that folder is in a detached mount"),
    (:view_root, "a view's root can't be unmounted"),
    (:busy, "it's still in use"),
    (:over_limit(table.view(task).id, 7), "view 1 would have more mounts than its limit of 7"),
  ]

  for (refusal, message) in messages { expect "{refusal}" == message }
}

test "a sandbox is told why it can't use the host's hold, or remove its mask" {
  var Host { table, task: host } = boot_host()
  hold = table.hold(host, "/media")
  sandbox = start_sandbox(edit table, host)
  expect refusal_of(() => table.go_back(sandbox, hold)) == "that hold's mount is in another view"
  expect refusal_of(() => table.unmount(sandbox, "/media/key")) == "a mount there is locked"
}
