// A call that deals with a few mounts has to be quick, whatever else the table is crowded with.

import mounts { Table, TaskId, VolumeId }

const many = 100_000
const repeats = 200

// These calls take about 1,000 ns, and a search through a crowd takes over 100,000.
const max_nanos = 30_000

// None of these is shared, since a change under a shared mount looks at all its peers.
type Crowd =
  | mounts_beside
  | mounts_stacked
  | mounts_nested
  | mounts_in_other_views
  | mounts_locked_elsewhere
  | users

// Each leaves the mounts as they were.
type Work =
  | mount
  | bind_bare
  | bind_with_mount
  | bind_alone
  | detach_tree
  | set_propagation
  | fork_and_exit
  | hold
  | change_folder
  | go_back
  | make_folders
  | ask

data Scene { table: Table, task: TaskId, usb: VolumeId }

// /bare and /full both have many folders, and /full has one mount.
fn Scene.new(crowd: Crowd) -> Scene {
  var (table, task) = Table.boot("disk", 2 * many)
  usb = table.add_volume("usb")
  for path in ["/mnt", "/crowd", "/full/usb"] { table.make_folders(task, path) }
  _ = table.mount(task, usb, "/full/usb")
  walker = table.fork(task, :share)
  for i in 0..many {
    for outer in ["/bare", "/full", "/crowd"] { table.make_folders(task, "{outer}/{i}") }
    match crowd {
      :mounts_beside | :mounts_locked_elsewhere => _ = table.mount(task, usb, "/crowd/{i}")
      :mounts_stacked => _ = table.mount(task, usb, "/crowd")
      :mounts_nested => {
        table.make_folders(walker, "crowd")
        _ = table.mount(walker, usb, "crowd")
        table.change_folder(walker, "crowd")
      }
      :mounts_in_other_views => {
        sandbox = table.fork(task, :isolate)
        _ = table.mount(sandbox, usb, "/full/{i}")
      }
      :users => _ = table.hold(table.fork(task, :share), "/mnt")
    }
  }

  if crowd is :mounts_locked_elsewhere { table.confine(table.fork(task, :isolate), "/") }
  Scene { table, task, usb }
}

fn Scene.perform(edit self, work: Work) {
  match work {
    :mount => {
      _ = @table.mount(@task, @usb, "/crowd")
      @table.unmount(@task, "/crowd")
    }
    :bind_bare => {
      _ = @table.bind(@task, "/bare", "/mnt")
      @table.unmount(@task, "/mnt")
    }
    :bind_with_mount => {
      _ = @table.bind(@task, "/full", "/mnt")
      for path in ["/mnt/usb", "/mnt"] { @table.unmount(@task, path) }
    }
    :bind_alone => {
      _ = @table.bind(@task, "/", "/mnt", recursive: false)
      @table.unmount(@task, "/mnt")
    }
    :detach_tree => {
      _ = @table.bind(@task, "/", "/mnt", recursive: false)
      _ = @table.mount(@task, @usb, "/mnt/mnt")
      @table.detach(@task, "/mnt")
    }
    :set_propagation => {
      @table.set_propagation(@task, "/full/usb", :shared)
      @table.set_propagation(@task, "/full/usb", :private)
    }
    :fork_and_exit => @table.exit(@table.fork(@task, :share))
    :hold => @table.release(@table.hold(@task, "/crowd"))
    :change_folder => for path in ["/crowd", "/"] { @table.change_folder(@task, path) }
    :go_back => {
      hold = @table.hold(@task, "/crowd")
      @table.go_back(@task, hold)
      @table.change_folder(@task, "/")
      @table.release(hold)
    }
    :make_folders => @table.make_folders(@task, "/crowd/7")
    :ask => {
      place = @table.resolve(@task, "/crowd")
      _ = (@table.describe(place), @table.path_of(place.mount), @table.why(@task, "/crowd"))
      _ = (@table.view(@task), @table.users(place.mount), @table.mount_count(@usb))
    }
  }
}

// It's the best of three tries, since the machine may be busy.
fn Scene.nanos_for(edit self, work: Work) -> Int {
  var best = Int.max_value()
  for _ in 0..3 {
    start = Clock.monotonic()
    for _ in 0..repeats { @perform(work) }
    best = min(best, (Clock.monotonic() - start).micros() * 1000 / repeats)
  }

  best
}

fn main() -> u8 {
  var too_slow = 0, worst = 0
  for crowd in Crowd.all {
    var scene = Scene.new(crowd)
    for work in Work.all {
      nanos = scene.nanos_for(work)
      worst = max(worst, nanos)
      if nanos > max_nanos {
        too_slow += 1
        Console.print("too slow: {work.name} among {crowd.name} took {nanos.with_commas()} ns")
      }
    }
  }

  Console.print("the slowest took {worst.with_commas()} ns")
  u8(Int(too_slow > 0))
}
