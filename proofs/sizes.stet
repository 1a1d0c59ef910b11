// Why each view's size, and each volume's count, is how many mounts it has.

part of mounts

// The sizes and counts have followed the change to one mount, and no other has come or gone.
spec fn Table.has_tallied(self, before: Table, mount: Slot<Mount>) -> Bool {
  (every slot: Slot<Mount> {
    slot == mount
      or @home(slot) == before.home(slot)
        and @mounts.get(slot)?.storage == before.mounts.get(slot)?.storage
  })
    and (every view: Slot<View> {
      @size(view) - Int(@home(mount) == view) == before.size(view) - Int(before.home(mount) == view)
    })
    and every storage: Slot<Storage> {
      (@storage.get(storage)?.mount_count else 0) - Int(@mounts.get(mount)?.storage == storage)
        == (before.storage.get(storage)?.mount_count else 0)
          - Int(before.mounts.get(mount)?.storage == storage)
    }
}

proof fn tallying_keeps_counts(before: Table, after: Table, mount: Slot<Mount>) {
  claim if before.counts_mounts() and after.has_tallied(before, mount) { after.counts_mounts() }

  if before.counts_mounts() and after.has_tallied(before, mount) {
    prove every view: Slot<View> { after.size(view) == after.mounts_in(view) } by {
      count_but_one(
        before.mounts.slots(),
        slot => before.home(slot) == view,
        after.mounts.slots(),
        slot => after.home(slot) == view,
        mount,
      )
    }

    prove every storage: Slot<Storage> {
      (after.storage.get(storage)?.mount_count else 0) == after.mounts_of(storage)
    } by {
      count_but_one(
        before.mounts.slots(),
        slot => before.mounts.get(slot)?.storage == storage,
        after.mounts.slots(),
        slot => after.mounts.get(slot)?.storage == storage,
        mount,
      )
    }
  }
}

// No size or count has changed, and nor has what they count.
spec fn Table.keeps_tallies(self, before: Table) -> Bool {
  claim if result and before.counts_mounts() { @counts_mounts() } by {
    tallying_keeps_counts(before, self, 0)
  }

  (every slot: Slot<Mount> {
    @home(slot) == before.home(slot)
      and @mounts.get(slot)?.storage == before.mounts.get(slot)?.storage
  })
    and (every view: Slot<View> { @size(view) == before.size(view) })
    and every storage: Slot<Storage> {
      (@storage.get(storage)?.mount_count else 0)
        == (before.storage.get(storage)?.mount_count else 0)
    }
}
