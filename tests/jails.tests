// How far a detach spreads, when what's detached has peers elsewhere.

import mounts { Propagation }
import ./helpers/hosts { Host, boot_shared, paths, plug, seen }

const first_three = "/ /media /media/usb"

// The host has a shelf on /media and a drive on /media/usb, and all three mounts are shared.
fn boot_with_drive() -> Host {
  var Host { table, task } = boot_shared()
  for path in ["/jail", "/box"] { table.make_folders(task, path) }
  _ = plug(edit table, task, "shelf", "/media")
  _ = plug(edit table, task, "usb", "/media/usb")
  Host { table, task }
}

test "taking down a jail leaves the host's drive, and the sandboxes' copies of it" {
  var Host { table, task } = boot_with_drive()
  sandbox = table.fork(task, :follow)
  _ = table.bind(task, "/media", "/jail")
  held = table.held(table.hold(task, "/media/usb"))
  table.detach(task, "/jail")
  expect paths(table, each(task, sandbox)) == first_three
  expect table.is_attached(held.mount) and table.mount_count(held.volume) == 2
}

test "detaching a bind inside a follower takes nothing off the source" {
  var Host { table, task } = boot_with_drive()
  table.make_folders(task, "/media/m")
  _ = table.bind(task, "/media", "/jail")
  table.set_propagation(task, "/jail", :follower)
  _ = table.bind(task, "/media", "/jail/m")
  table.detach(task, "/jail/m")
  expect paths(table, task) == "/ /jail /jail/usb /media /media/usb"
}

test "detaching a tree with a bind further down leaves that bind's peers alone" {
  var Host { table, task } = boot_with_drive()
  _ = plug(edit table, task, "box", "/box")
  table.make_folders(task, "/box/m")
  for path in ["/box/m", "/jail"] { _ = table.bind(task, "/media", path) }
  table.detach(task, "/box")
  expect paths(table, task) == "/ /jail /jail/usb /media /media/usb"
}

test "detaching the drive itself through a jail takes it everywhere" {
  var Host { table, task } = boot_with_drive()
  usb = table.resolve(task, "/media/usb").volume
  sandbox = table.fork(task, :follow)
  _ = table.bind(task, "/media", "/jail")
  table.detach(task, "/jail/usb")
  expect paths(table, each(task, sandbox)) == "/ /jail /media"
  expect table.mount_count(usb) == 0
}

test "a sandbox's own bind loses the drive when the last peer that it follows goes" {
  var Host { table, task } = boot_with_drive()
  sandbox = table.fork(task, :follow)
  _ = table.bind(sandbox, "/media", "/box")
  peer = table.fork(task, :copy_view)
  table.detach(task, "/media")
  expect paths(table, each(task, peer)) == "/"
  expect paths(table, sandbox) == "/ /box"
}

test "a sandbox's own bind keeps the drive for as long as a peer that it follows does" {
  var Host { table, task } = boot_with_drive()
  usb = table.resolve(task, "/media/usb").volume
  sandbox = table.fork(task, :follow)
  _ = table.bind(sandbox, "/media", "/box")
  _ = table.bind(task, "/media", "/jail")
  table.detach(task, "/media")
  expect paths(table, task) == "/ /jail /jail/usb"
  expect paths(table, sandbox) == "/ /box /box/usb /jail /jail/usb"
  table.unmount(task, "/jail/usb")
  expect table.mount_count(usb) == 0
}

test "a copy of a jail that stays for a sandbox's own mount still loses the drive" {
  var Host { table, task } = boot_with_drive()
  table.make_folders(task, "/media/own")
  sandbox = table.fork(task, :follow)
  _ = table.bind(task, "/media", "/jail")
  _ = plug(edit table, sandbox, "card", "/jail/own")
  table.detach(task, "/jail")
  expect paths(table, task) == first_three
  expect paths(table, sandbox) == "/ /jail /jail/own /media /media/usb"
}

test "a sandbox's own bind that covers a copy of a jail keeps the drive" {
  var Host { table, task } = boot_with_drive()
  sandbox = table.fork(task, :follow)
  _ = table.bind(task, "/media", "/jail")
  own = table.bind(sandbox, "/media", "/jail")
  table.detach(task, "/jail")
  expect paths(table, task) == first_three
  expect paths(table, sandbox) == "/ /jail /jail/usb /media /media/usb"
  expect table.resolve(sandbox, "/jail").mount == own
}

test "a peer that stays for a mount of its own is still within the reach" {
  var Host { table, task } = boot_with_drive()
  sandbox = table.fork(task, :follow)
  _ = table.bind(sandbox, "/media", "/box")
  peer = table.fork(task, :copy_view)
  table.set_propagation(peer, "/media/usb", :private)
  _ = plug(edit table, peer, "card", "/media/usb/own")
  table.detach(task, "/media")
  expect paths(table, peer) == "/ /media /media/usb /media/usb/own"
  expect paths(table, sandbox) == "/ /box"
}

// The card on the sandbox's /jail came from the one on the host's /jail/m, which is detached.
test "what covers a copy is outside the reach, even if it's a copy of an inner mount" {
  var Host { table, task } = boot_with_drive()
  table.make_folders(task, "/media/m")
  sandbox = table.fork(task, :follow)
  for path in ["/jail", "/jail/m"] { _ = table.bind(task, "/media", path) }
  table.set_propagation(task, "/jail", :private, recursive: false)
  _ = plug(edit table, task, "card", "/jail/m")
  table.detach(task, "/jail")
  expect seen(table, sandbox, "/jail") == "card:/" and seen(table, task, "/media") == "card:/"
}

// /box follows /jail, which follows the shelf. The shelf's last peer is inside /box.
test "a follower's source loses the drive if the last peer that it follows was in that follower" {
  var Host { table, task } = boot_with_drive()
  table.make_folders(task, "/media/m")
  _ = table.bind(task, "/media", "/jail")
  for how in [Propagation.follower, :shared] { table.set_propagation(task, "/jail", how) }
  _ = table.bind(task, "/jail", "/box")
  table.set_propagation(task, "/box", :follower)
  _ = table.bind(task, "/media", "/box/m")
  table.set_propagation(task, "/media", :private)
  table.detach(task, "/box/m")
  expect paths(table, task) == "/ /box /jail /media /media/usb"
}
