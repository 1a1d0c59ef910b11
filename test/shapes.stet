// However a table is laid out, one call mustn't take much longer than it does to go through it.
// Each shape is large in several ways at once, so that any cost which multiplies two of them shows.

import mounts { Table, TaskId, VolumeId }

const many = 30_000

// These calls take under 500 ns for each mount in the table.
const max_nanos_per_mount = 10_000

// How the binds are linked to /source. In a chain, each follows the one before it.
type Linked = peers | followers | chain

data Shape {
  linked: Linked,
  is_narrow: Bool,    // The binds show just one folder of /source.
  is_reversed: Bool,  // The view lists them last to first.
}

type Work =
  | mount_deep
  | bind_deep
  | bind_all
  | unmount
  | detach_source
  | detach_binds
  | detach_both
  | make_shared
  | make_followers
  | make_private
  | fork
  | exit
  | list
  | confine_to_all
  | confine_to_binds
  | confine_to_spare

data Scene { table: Table, task: TaskId, usb: VolumeId, deep: Text }

// /source is shared, and has many mounts far down inside it. /binds has many binds of it, each in a
// mount of its own. Both are in a mount on /, and a second view follows all of this.
fn Scene.new(shape: Shape) -> Scene {
  var (table, task) = Table.boot("disk", 100 * many)
  usb = table.add_volume("usb")
  for path in ["/", "/source", "/binds", "/spare"] {
    table.make_folders(task, path)
    _ = table.mount(task, table.add_volume(path), path)
  }

  deep = "/source/deep" + "/down".repeat(many)
  for path in [deep[..], "/source/part"] { table.make_folders(task, path) }
  table.change_folder(task, deep)
  for i in 0..many {
    plug(edit table, task, usb, "{i}")
    plug(edit table, task, usb, "/binds/{if shape.is_reversed { many - 1 - i } else { i }}")
  }

  table.change_folder(task, "/")
  table.set_propagation(task, "/source", :shared, recursive: false)
  var original: Text = if shape.is_narrow { "/source/part" } else { "/source" }
  for i in 0..many {
    path = "/binds/{i}/bind"
    table.make_folders(task, path)
    _ = table.bind(task, original, path, recursive: false)
    if shape.linked is not :peers { table.set_propagation(task, path, :follower) }
    if shape.linked is :chain {
      table.set_propagation(task, path, :shared)
      plug(edit table, task, usb, "{path}/own{i}")
      original = path
    }
  }

  _ = table.fork(task, :follow)
  Scene { table, task, usb, deep }
}

fn plug(edit table: Table, task: TaskId, volume: VolumeId, path: Str) {
  table.make_folders(task, path)
  _ = table.mount(task, volume, path)
}

fn Scene.perform(edit self, work: Work) {
  match work {
    :mount_deep => _ = @table.mount(@task, @usb, @deep)
    :bind_deep => _ = @table.bind(@task, "/source/deep", "/spare")
    :bind_all => _ = @table.bind(@task, "/", "/spare")
    :unmount => @table.unmount(@task, "{@deep}/0")
    :detach_source => @table.detach(@task, "/source")
    :detach_binds => @table.detach(@task, "/binds")
    :detach_both => @table.detach(@task, "/")
    :make_shared => @table.set_propagation(@task, "/", :shared)
    :make_followers => @table.set_propagation(@task, "/", :follower)
    :make_private => @table.set_propagation(@task, "/", :private)
    :fork => _ = @table.fork(@task, :copy_view)
    :exit => @table.exit(@task)
    :list => _ = @table.list(@task)
    :confine_to_all => @table.confine(@task, "/")
    :confine_to_binds => @table.confine(@task, "/binds")
    :confine_to_spare => @table.confine(@task, "/spare")
  }
}

// One that's too slow gets three tries, since the machine may be busy.
fn Scene.nanos_per_mount(self, work: Work) -> Int {
  mounts = 2 * @table.view(@task).mounts
  var best = Int.max_value()
  for _ in 0..3 {
    var scene = copy self
    start = Clock.monotonic()
    scene.perform(work)
    best = min(best, (Clock.monotonic() - start).micros() * 1000 / mounts)
    if best <= max_nanos_per_mount { break }
  }

  best
}

fn main() -> u8 {
  var worst = 0
  for linked in Linked.all {
    for (is_narrow, is_reversed) in [(false, false), (false, true), (true, false), (true, true)] {
      shape = Shape { linked, is_narrow, is_reversed }
      scene = Scene.new(shape)
      for work in Work.all {
        nanos = scene.nanos_per_mount(work)
        worst = max(worst, nanos)
        if nanos > max_nanos_per_mount {
          Console.print("too slow: {work.name} in {shape} took {nanos.with_commas()} ns a mount")
        }
      }
    }
  }

  Console.print("the slowest took {worst.with_commas()} ns a mount")
  u8(Int(worst > max_nanos_per_mount))
}
