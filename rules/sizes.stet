// What the claims about sizes and limits mean. Nothing here is compiled.

part of mounts

// How many mounts are really in a view.
spec fn Table.mounts_in(self, view: Slot<View>) -> Int {
  @mounts.slots().count(mount => @home(mount) == view)
}

// How many mounts of a volume are really alive.
spec fn Table.mounts_of(self, storage: Slot<Storage>) -> Int {
  @mounts.slots().count(mount => @mounts.get(mount)?.storage == storage)
}

spec fn Table.size(self, view: Slot<View>) -> Int { @views.get(view)?.size else 0 }

// Since it covers empty slots too, this also says that no mount outlives its view or its volume.
spec fn Table.counts_mounts(self) -> Bool {
  opaque
  (every view: Slot<View> { @size(view) == @mounts_in(view) }) and every storage: Slot<Storage> {
    (@storage.get(storage)?.mount_count else 0) == @mounts_of(storage)
  }
}

spec fn Table.counts_tasks(self) -> Bool {
  every view: Slot<View> {
    (@views.get(view)?.task_count else 0) == @tasks.count(task => task.view == view)
  }
}
