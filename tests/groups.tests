import mounts { Table, TaskId }
import ./helpers/hosts { Host, boot, plug }

// How the last mount at a path is linked, such as "peer of 2, follows 1".
fn link(table: Table, task: TaskId, path: Str = "/") -> Text {
  info = table.list(task).last_where(each => table.path_of(each.id) == path)
    else panic("no mount at {path}")
  match (info.group, info.source) {
    (none, none) => "private"
    (some(group), none) => "peer of {group}"
    (none, some(source)) => "follows {source}"
    (some(group), some(source)) => "peer of {group}, follows {source}"
  }
}

test "a fork's copies are peers, followers or private, as it asks" {
  var Host { table, task } = boot()
  _ = plug(edit table, task, "usb", "/mnt")
  table.set_propagation(task, "/", :shared, recursive: false)
  peer = table.fork(task, :copy_view)
  follower = table.fork(task, :follow)
  loner = table.fork(task, :isolate)
  expect link(table, task) == "peer of 1" and link(table, peer) == "peer of 1"
  expect link(table, follower) == "follows 1" and link(table, loner) == "private"
  expect link(table, each(task, peer, follower, loner), "/mnt") == "private"

  nested = table.fork(follower, each(:copy_view, :follow))
  expect link(table, nested) == "follows 1"
}

test "a follower that's made shared doesn't rejoin its source" {
  var Host { table, task } = boot()
  table.set_propagation(task, "/", :shared)
  child = table.fork(task, :copy_view)
  table.set_propagation(child, "/", :shared)
  expect link(table, child) == "peer of 1"
  table.set_propagation(child, "/", :follower)
  expect link(table, child) == "follows 1"
  table.set_propagation(child, "/", :shared)
  expect link(table, child) == "peer of 2, follows 1"
  table.set_propagation(child, "/", :follower)
  expect link(table, child) == "follows 1"
  table.set_propagation(child, "/", :private)
  table.set_propagation(child, "/", :follower)
  expect link(table, child) == "private"
}

test "when a group's last peer goes, its followers follow its source" {
  var Host { table, task } = boot()
  table.set_propagation(task, "/", :shared)
  middle = table.fork(task, :follow)
  table.set_propagation(middle, "/", :shared)
  (plain, relay) = (table.fork(middle, :follow), table.fork(middle, :follow))
  table.set_propagation(relay, "/", :shared)

  table.exit(middle)
  expect link(table, plain) == "follows 1" and link(table, relay) == "peer of 3, follows 1"
  table.set_propagation(task, "/", :private)
  expect link(table, plain) == "private" and link(table, relay) == "peer of 3"
}

test "propagation is set on a mount and those inside it, and not on a plain folder" {
  var Host { table, task } = boot()
  _ = plug(edit table, task, "usb", "/media/usb")
  _ = plug(edit table, task, "card", "/media/usb/card")
  expect table.set_propagation(task, "/media", :shared) fails :not_a_mount_point
  table.set_propagation(task, "/media/usb", :shared)
  expect link(table, task) == "private" and link(table, task, "/media/usb") == "peer of 1"
  expect link(table, task, "/media/usb/card") == "peer of 2"
}
