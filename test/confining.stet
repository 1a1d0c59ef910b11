// Confining a view mustn't take much longer than ending it, wherever its mounts are and however
// many of them are held.

import mounts { Table, TaskId }
import random { Rng }

const many = 100_000

// How many times as long as the exit it may take.
const max_ratio = 4

// Each mount is on a folder of its own, and a layout says where that is.
type Layout =
  // At the end of a path of 49 random names.
  | scattered
  // At a random depth of one of 100 chains, which have 1,000 folders each.
  | chains

fn Layout.any_path(self, edit rng: Rng) -> Text {
  match self {
    :scattered => random_path(edit rng, 49)
    :chains => "/chain{rng.below(100)}" + "/d".repeat(rng.below(1000))
  }
}

fn random_path(edit rng: Rng, depth: Int) -> Text {
  var path = ""
  for _ in 0..depth { path.add(["/a", "/b", "/c", "/d"][rng.below(4)]) }
  path
}

// `paths` has each mount's, in a random order.
data Scene { table: Table, task: TaskId, layout: Layout, paths: List<Text> }

fn Scene.new(layout: Layout) -> Scene {
  var (table, task) = Table.boot("disk", 3 * many), rng = random.new(1)
  usb = table.add_volume("usb")
  var paths = List.filled_by(many, i => "{layout.any_path(edit rng)}/own{i}")
  for path in paths {
    table.make_folders(task, path)
    _ = table.mount(task, usb, path)
  }

  rng.shuffle(edit paths)
  Scene { table, task, layout, paths }
}

// Times the confining or the exit of an isolated task, which holds the roots of some of its mounts.
fn Scene.micros_for(edit self, held: Size, confines: Bool) -> Int {
  task = @table.fork(@task, :isolate)
  holds = @paths[..held].map(path => @table.hold(task, path))
  start = Clock.monotonic()
  if confines { @table.confine(task, "/") } else { @table.exit(task) }
  micros = (Clock.monotonic() - start).micros()

  if confines { @table.exit(task) }
  for hold in holds { @table.release(hold) }
  micros
}

// One that's too slow gets five tries, since the machine may be busy.
fn Scene.is_quick(edit self, held: Size) -> Bool {
  for _ in 0..5 {
    (ending, confining) = (@micros_for(held, confines: false), @micros_for(held, confines: true))
    Console.print("{@layout.name}, {held} held: confining took {confining} us, and ending {ending}")
    if confining <= max_ratio * ending { return true }
  }

  false
}

fn main() -> u8 {
  var too_slow = 0
  for (layout, held) in [(Layout.scattered, 10_000), (:chains, 1000)] {
    var scene = Scene.new(layout)
    too_slow += Int(not scene.is_quick(held))
  }

  u8(Int(too_slow > 0))
}
