// Which mounts of a view are in sight, which means that no lock hides them.

part of mounts

// Lists a view's root and the mounts that no lock hides. A lock hides those below it in its stack,
// those on folders inside its own, and all that's inside any of them.
fn Table.in_sight(self, view: Slot<View>) -> List<Slot<Mount>> {
  var found: List<Slot<Mount>> = [@root_of(view)], done = 0
  while found.get(done) is some(host) {
    done += 1
    inner = @mounts.at(host).inner
    if inner.size == 0 { continue }
    var bottoms = List<Slot<Mount>>(), points = List<Point>()
    bottoms.reserve(inner.size)
    points.reserve(inner.size)
    for mount in @siblings.items(inner) {
      if @mounts.at(mount).below is not none { continue }
      folder = @mounts.at(mount).site?.folder else panic("a mount that's inside another has a site")
      bottoms.push(mount)
      points.push(Point { folder, is_mask: @has_lock_from(mount) })
    }

    masked = @masked_in(host, points)
    for i, bottom in bottoms {
      if masked.has(points[i].folder) { continue }

      // The stack's mounts are in sight from its highest lock up.
      start = found.size
      var next = some(bottom)
      while next is some(mount) {
        if @mounts.at(mount).is_locked { found.truncate(start) }
        found.push(mount)
        next = @mounts.at(mount).above
      }
    }
  }

  found
}

// Returns those of `used` that are in sight, in a view that has just been locked. `used` has all of
// the view's mounts that have users.
//
// There are most often few of those, and going up from each is then far quicker than going through
// the view. But it could take quadratic time, so it gets as many steps as the view has mounts.
fn Table.used_in_sight(self, view: Slot<View>, used: [Slot<Mount>]) -> List<Slot<Mount>> {
  var found = List<Slot<Mount>>(), steps_left = Int(@views.at(view).size)
  for mount in used {
    // Every mount is locked, so any that covers a place on the way up hides this one.
    var at = @root_place(mount)
    while @topmost(at) == at {
      up = @parent_of(at)
      if up == at {
        found.push(mount)
        break
      }

      if steps_left == 0 {
        return @in_sight(view).filter(each => @mounts.at(each).users > 0)
      }

      steps_left -= 1
      at = up
    }
  }

  found
}
