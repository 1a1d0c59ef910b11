// Going back to a held folder.

import mounts { HoldId, Location, MountId, Table, TaskId }
import random
import ./helpers/hosts { Host, boot_shared, paths, plug, seen }
import ./helpers/steps { World, pick, stir }

data Scene { table: Table, host: TaskId, work: MountId, hold: HoldId }

// The host has held /w/src, in a mount of `work`, and has wandered off to /tmp.
fn wandered() -> Scene {
  var Host { table, task: host } = boot_shared()
  table.make_folders(host, "/tmp")
  work = plug(edit table, host, "work", "/w")
  table.make_folders(host, "/w/src/lib")
  table.change_folder(host, "/w/src")
  hold = table.hold(host, ".")
  table.change_folder(host, "/tmp")
  Scene { table, host, work, hold }
}

test "a task goes back to a held folder, and the hold isn't used up" {
  var Scene { table, host, work, hold } = wandered()
  table.go_back(host, hold)
  expect seen(table, host, ".") == "work:/src" and seen(table, host, "lib") == "work:/src/lib"
  expect seen(table, host, "../..") == "disk:/" and table.users(work) == 2
  table.go_back(host, hold)
  expect table.users(work) == 2

  table.release(hold)
  expect table.users(work) == 1
  expect table.go_back(host, hold) fails :unknown_hold
  expect seen(table, host, ".") == "work:/src"
}

test "a task goes back into a mount that has been covered" {
  var Scene { table, host, hold, .. } = wandered()
  _ = plug(edit table, host, "blank", "/w")
  expect table.resolve(host, "/w/src") fails :no_such_folder
  table.go_back(host, hold)
  expect seen(table, host, ".") == "work:/src" and seen(table, host, "lib") == "work:/src/lib"
  expect seen(table, host, "..") == "blank:/"
}

test "a task goes back to a folder that has been mounted on" {
  var Scene { table, host, hold, .. } = wandered()
  _ = plug(edit table, host, "blank", "/w/src")
  table.go_back(host, hold)
  expect seen(table, host, ".") == "work:/src" and seen(table, host, "lib") == "work:/src/lib"
  expect seen(table, host, "../src") == "blank:/"
}

test "a task goes back into a detached mount, which stays detached" {
  var Scene { table, host, hold, .. } = wandered()
  volume = table.held(hold).volume
  table.detach(host, "/w")
  table.go_back(host, hold)
  expect seen(table, host, ".") == "work:/src" and seen(table, host, "../..") == "work:/"
  expect plug(edit table, host, "blank", ".") fails :detached
  expect table.view(host).mounts == 1

  table.release(hold)
  expect table.mount_count(volume) == 1
  table.change_folder(host, "/")
  expect table.mount_count(volume) == 0
}

test "going back frees a detached mount that the task was the last user of" {
  var Scene { table, host, hold, .. } = wandered()
  card = table.add_volume("card")
  _ = table.mount(host, card, "/tmp")
  table.change_folder(host, "/tmp")
  table.detach(host, "/tmp")
  expect table.mount_count(card) == 1
  table.go_back(host, hold)
  expect table.mount_count(card) == 0
}

test "any task of the held mount's view can go back, and no other" {
  var Scene { table, host, hold, .. } = wandered()
  (sharer, follower) = (table.fork(host, :share), table.fork(host, :follow))
  table.go_back(sharer, hold)
  expect seen(table, sharer, ".") == "work:/src" and seen(table, host, ".") == "disk:/tmp"
  expect table.go_back(follower, hold) fails :other_view
  expect seen(table, follower, ".") == "disk:/tmp"

  table.exit(sharer)
  table.release(hold)
  expect table.go_back(sharer, hold) fails :unknown_task
  expect table.go_back(follower, hold) fails :unknown_hold
}

test "a hold from another view can be used once that view has ended" {
  var Scene { table, host, .. } = wandered()
  follower = table.fork(host, :follow)
  hold = table.hold(follower, "/w/src/lib")
  expect table.go_back(host, hold) fails :other_view

  table.exit(follower)
  table.go_back(host, hold)
  expect seen(table, host, ".") == "work:/src/lib" and seen(table, host, "..") == "work:/src"
  mount = table.resolve(host, ".").mount
  expect not table.is_attached(mount) and table.users(mount) == 2
  expect paths(table, host) == "/ /w"
}

test "nobody goes back to a shut folder, but a task that isn't confined can go inside one" {
  var Scene { table, host, .. } = wandered()
  sandbox = table.fork(host, :follow)
  [top, masked, inside] = ["/w", "/w/src", "/w/src/lib"].map(path => table.hold(sandbox, path))
    else panic("there are three")
  _ = plug(edit table, sandbox, "blank", "/w/src")
  _ = plug(edit table, sandbox, "blank", "/w")
  table.confine(sandbox, "/")
  table.exit(sandbox)

  expect table.go_back(host, masked) fails :locked
  table.go_back(host, top)
  expect seen(table, host, ".") == "work:/"
  table.go_back(host, inside)
  expect seen(table, host, ".") == "work:/src/lib"
  expect table.resolve(host, "..") fails :locked
}

// Where some paths lead for a task.
fn outlook(table: Table, task: TaskId) -> List<Location?> {
  probes: List<Str> = [".", "a", "b/a", "..", "../b", "../..", "../../a/a"]
  probes.map(path => table.resolve(task, path) catch _ { return none })
}

test "a task that goes back sees just what one that stayed does, and moves nothing else" (
  seed: u32,
) {
  var rng = random.new(seed), world = World.new(may_confine: each(false, true))
  stir(edit world, edit rng, 40)
  maker = world.tasks[pick(edit rng, world.running())]
  path = pick(edit rng, ["/a", "/a/b", "/b/a", "."])
  world.table.change_folder(maker, path) catch :no_such_folder {}
  hold = world.table.hold(maker, ".")

  // The random calls don't know of these two, or of the hold.
  (stayer, wanderer) = (world.table.fork(maker, :share), world.table.fork(maker, :share))
  for _ in 0..40 {
    stir(edit world, edit rng, 1)
    world.table.change_folder(wanderer, "/")
    before = copy world
    world.table.go_back(wanderer, hold)
    expect world.table.resolve(wanderer, ".") == world.table.held(hold)
    expect outlook(world.table, wanderer) == outlook(world.table, stayer)
    for task in world.running().map(number => world.tasks[number]) + [stayer] {
      expect outlook(world.table, task) == outlook(before.table, task)
      expect world.table.list(task).map(info => info.id)
        == before.table.list(task).map(info => info.id)
    }
  }
}
