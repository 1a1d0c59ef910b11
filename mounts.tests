// The tests that look inside the table. Those in tests/ use it as a caller does.

import random
import ./tests/steps { World }

test "nothing is left once every task has ended and every hold is released" (seed: u32) {
  var rng = random.new(seed), world = World.new(may_confine: each(false, true))
  for _ in 0..150 { _ = world.attempt(world.draw(edit rng, world.running())) }

  for task in world.running() { world.table.exit(world.tasks[task]) }
  for hold in world.holds {
    world.table.release(hold) catch :unknown_hold {}
  }

  for volume in world.volumes { world.table.remove_volume(volume) }

  table = world.table
  expect table.mounts.size() == 0 and table.groups.size() == 0 and table.views.size() == 0
  expect table.tasks.size() == 0 and table.holds.size() == 0 and table.storage.size() == 0
  expect table.stacks.is_empty() and table.shut.is_empty()
}
