import mounts { MountId, MountLimit, Table, TaskId }

// A table whose root volume is named "disk", and its first task.
pub data Host { table: Table, task: TaskId }

pub fn boot(limit: MountLimit = 100) -> Host {
  (table, task) = Table.boot("disk", limit)
  Host { table, task }
}

// Mounts a new volume, and first makes its mount point if that's missing.
pub fn plug(edit table: Table, task: TaskId, name: Str, path: Str) -> MountId {
  table.make_folders(task, path)
  volume = table.add_volume(name)
  table.mount(task, volume, path)
}

// What a task sees at a path, such as "usb:/photos".
pub fn seen(table: Table, task: TaskId, path: Str) -> Text {
  table.describe(table.resolve(task, path))
}
