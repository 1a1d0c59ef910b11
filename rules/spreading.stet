// Where a change may spread, for the claims about it. Nothing here is compiled.

part of mounts

// Whether `group` is `origin`, or follows it through any number of others.
spec fn Table.is_downstream(self, group: Slot<Group>, origin: Slot<Group>) -> Bool {
  decreases @groups.number(group)
  claim if result {
    group == origin or @groups.number(origin) < @groups.number(group)
  }

  group == origin
    or @source(group) is some(source)
      and @groups.number(source) < @groups.number(group)
      and @is_downstream(source, origin)
}

// Whether `sender` is shared, and `receiver` is one of its peers or followers.
spec fn Table.reaches(self, sender: Slot<Mount>, receiver: Slot<Mount>) -> Bool {
  @link(sender) is :peer(origin)
    and @link(receiver).group() is some(group)
    and @is_downstream(group, origin)
}

// Whether a mount shows the folder of a place in one that it's linked to.
spec fn Table.has_folder_of(self, mount: Slot<Mount>, place: Place) -> Bool {
  opaque
  @mounts.get(mount) is some(entry)
    and (@mounts.get(place.mount)?.root == entry.root
      or @storage.get(entry.storage) is some(storage)
        and storage.volume.lies_within(place.folder, entry.root))
}

// Whether a mount is due a copy of what's mounted at `target`.
spec fn Table.gets_copy(self, mount: Slot<Mount>, target: Place) -> Bool {
  mount != target.mount and @reaches(target.mount, mount) and @has_folder_of(mount, target)
}

spec fn stops_at(stops: [Stop], mount: Slot<Mount>) -> Bool {
  any stop in stops { stop.mount == mount }
}

// A plan stops once at each mount that's due a copy, and nowhere else.
spec fn Table.is_plan_for(self, plan: Plan, target: Place) -> Bool {
  (every mount: Slot<Mount> { stops_at(plan.stops, mount) == @gets_copy(mount, target) })
    and @are_fair_stops(plan.stops, target)
    and plan.sources.is_empty() == (@link(target.mount) is not :peer(_))
}

// No mount has two, and only the target's own peers are told to be peers of the new mount.
spec fn Table.are_fair_stops(self, stops: [Stop], target: Place) -> Bool {
  (every j in 0..stops.size {
    every i in 0..j { stops[i].mount != stops[j].mount }
  })
    and every stop in stops {
      (stop.tier == 0 and stop.is_peer) == (@link(stop.mount) == @link(target.mount))
    }
}
