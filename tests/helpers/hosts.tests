// Booting a table, plugging in drives, and putting what a task sees in words.

import mounts { MountId, MountLimit, Refusal, Table, TaskId, VolumeId }

// A table whose root volume is named "disk", and its first task.
pub data Host { table: Table, task: TaskId }

pub fn boot(limit: MountLimit = 100) -> Host {
  (table, task) = Table.boot("disk", limit)
  Host { table, task }
}

// The same, with a root that's shared.
pub fn boot_shared(limit: MountLimit = 100) -> Host {
  var host = boot(limit)
  host.table.set_propagation(host.task, "/", :shared)
  host
}

// The same, with the folders that a sandbox is built from.
pub fn boot_host() -> Host {
  var Host { table, task } = boot_shared()
  for path in ["/jail", "/run/box", "/media/usb", "/media/key/secret"] {
    table.make_folders(task, path)
  }

  Host { table, task }
}

// Mounts a new volume, and first makes its mount point if that's missing.
pub fn plug(edit table: Table, task: TaskId, name: Str, path: Str) -> MountId {
  table.make_folders(task, path)
  volume = table.add_volume(name)
  table.mount(task, volume, path)
}

// The same, but it returns the volume.
pub fn plug_volume(edit table: Table, task: TaskId, name: Str, path: Str) -> VolumeId {
  _ = plug(edit table, task, name, path)
  table.resolve(task, path).volume
}

// What a task sees at a path, such as "usb:/photos".
pub fn seen(table: Table, task: TaskId, path: Str) -> Text {
  table.describe(table.resolve(task, path))
}

// All the mounts of a task's view, such as "/=disk:/ /mnt=usb:/". They're sorted by path, and each
// stack is listed from the bottom.
pub fn layout(table: Table, task: TaskId) -> Text {
  rows = table.list(task).map(info => (table.path_of(info.id) else panic("it's listed"), info.root))
  rows.sorted_by(row => row.0[..]).map(((path, root)) => "{path}={table.describe(root)}").join(" ")
}

// Where a task's view has mounts, in sorted order.
pub fn paths(table: Table, task: TaskId) -> Text {
  layout(table, task).split(' ').map(entry => entry.cut('=').0).join(" ")
}

// The same, for just the mounts that are locked.
pub fn locked_paths(table: Table, task: TaskId) -> Text {
  locked = table.list(task).filter(info => info.is_locked)
  locked.map(info => table.path_of(info.id) else panic("it's listed")).sorted().join(" ")
}

// How a call's refusal prints, or none if it isn't refused.
pub fn refusal_of(call: fn() fails Refusal) -> Text? {
  call() catch refusal { return "{refusal}" }
  none
}
