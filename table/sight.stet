// Which mounts of a view are in sight, which means that no lock hides them.

part of mounts

// Lists a view's root and the mounts that no lock hides. A lock hides those below it in its stack,
// those on folders inside its own, and all that's inside any of them.
fn Table.in_sight(self, root: Slot<Mount>) -> List<Slot<Mount>> {
  var found: List<Slot<Mount>> = [root], done = 0
  while found.get(done) is some(host) {
    done += 1
    inner = @mounts.at(host).inner
    if inner.size == 0 { continue }
    bottoms = @siblings.items(inner).filter(mount => @mounts.at(mount).below is none)
    spots = bottoms.map(bottom => Spot {
      folder: @mounts.at(bottom).site?.folder
        else panic("a mount that's inside another has a site"),
      is_mask: @has_lock_from(bottom),
    })

    masked = @volume_of(host).masked(spots)
    for i, bottom in bottoms {
      if masked.has(spots[i].folder) { continue }

      // The stack's mounts are in sight from its highest lock up.
      start = found.size
      var next = some(bottom)
      while next is some(mount) {
        if @mounts.at(mount).is_locked { found.truncate(start) }
        found.push(mount)
        next = @mounts.at(mount).above
      }
    }
  }

  found
}

// Returns those of some mounts that an absolute path leads to, by going up from each. That's most
// often far quicker than `in_sight`, but it could take quadratic time, so it may give up.
fn Table.uncovered(self, mounts: [Slot<Mount>], max_steps: Int) -> List<Slot<Mount>>? {
  var found = List<Slot<Mount>>(), steps = 0
  for mount in mounts {
    var at = @root_place(mount)
    while @topmost(at) == at {
      up = @parent_of(at)
      if up == at {
        found.push(mount)
        break
      }

      steps += 1
      if steps > max_steps { return none }
      at = up
    }
  }

  found
}
