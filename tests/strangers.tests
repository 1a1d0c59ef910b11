// Ids and locations from another table may name anything, but they never stop the program.

import random
import ./helpers/steps { Step, World, listings, stir }

test "a table answers or refuses whatever a later copy of it gave out" (seed: u32) {
  var rng = random.new(seed), later = World.new(may_confine: true)
  stir(edit later, edit rng, rng.below(20))
  var restored = copy later
  stir(edit restored, edit rng, rng.below(20))

  later.volumes.push(later.table.add_volume("new"))
  _ = later.attempt(Step { task: 0, call: :mount(3, "/a") })
  stir(edit later, edit rng, 40)
  for task in later.running() {
    for path in ["/", "/a/c", "c/c"] {
      later.table.make_folders(later.tasks[task], path) catch :locked { continue }
      found = later.table.resolve(later.tasks[task], path)
      _ = restored.table.describe(found) catch refusal {
        expect refusal is :no_such_folder | :unknown_volume
      }
    }
  }

  for info in listings(later, later.running()).flat_map(infos => infos) {
    table = restored.table
    is_alive = table.users(info.id) is not none
    expect (table.explain(info.id) is not none) == is_alive
    expect (table.path_of(info.id) is not none) == table.is_attached(info.id)
  }

  // Each call that changes the table gets the later one's tasks, volumes and holds.
  var mixed = World { ..later, table: restored.table }
  stir(edit mixed, edit rng, 40)
  for volume in mixed.volumes {
    mixed.table.remove_volume(volume) catch :busy | :unknown_volume {}
  }
}
