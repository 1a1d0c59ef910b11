// One piece of storage, such as a drive: a tree of named folders. It knows nothing of mounts.

// A folder's number in its volume. Folders are never removed or moved.
pub type Folder = distinct u32

pub const top_folder: Folder = 0

// `name` is a position in the volume's names. The top folder is its own parent.
// `leap` is an ancestor 1, 3, 7 or so on levels up, so that any other is only a few steps away.
type Entry { parent: Folder, leap: Folder, name: u32, depth: u32 }

// The folders that one call of `mark` marked, which lie in a line. They're numbered from 0.
type Trail = u32

// A folder in a list that's given to `masked`.
pub data Spot { folder: Folder, is_mask: Bool }

// Names are numbered, so that the large table has small keys that are compared in place. With a
// million folders, a lookup takes half as long as with a Map of names in each folder.
pub type Volume {
  pub readonly name: Text,
  entries: List<Entry>,
  names: Map<Text, ()>,
  children: Map<(Folder, u32), Folder>,
  marked: Map<Folder, List<Folder>>,  // Each marked folder, and its marked children.
  trails: List<Trail>,                // Each marked folder's trail, by the folder's number.
  branches_off: List<Folder?>,        // The parent of each trail's highest folder.
}
  // The folders form a tree, in which each comes after its parent and is one deeper.
  claim @entries.first()?.depth == 0
  claim every i in 1..@entries.size {
    parent = u32(@entries[i].parent)
    parent < i and @entries[i].depth == @entries[parent].depth + 1
  }
  // A leap is one step to the parent, or that and two more leaps.
  claim @entries.first()?.leap == top_folder
  claim every i in 1..@entries.size {
    Entry { parent, leap, .. } = @entries[i]
    u32(leap) < i
      and (leap == parent
        or @entries.get(u32(parent)) is some(next) and @entries.get(u32(next.leap))?.leap == leap)
  }

pub fn Volume.new(name: Str) -> Volume {
  Volume {
    name,
    entries: [Entry { parent: top_folder, leap: top_folder, name: 0, depth: 0 }],
    names: Map.of_pairs([("", ())]),
    children: Map(),
    marked: Map(),
    trails: [],
    branches_off: [],
  }
}

pub fn Volume.has(self, folder: Folder) -> Bool { u32(folder) < @entries.size }

pub inline fn Volume.child(self, parent: Folder, name: Str) -> Folder? {
  @children.get((parent, u32(try @names.position(name))))
}

// Returns the folder with this name, which is made if it's missing.
pub fn Volume.make_child(edit self, parent: Folder, name: Str) -> Folder {
  number = u32(@names.position_or_insert(name, ()))
  fresh = Folder(u32(@entries.size))
  child = @children.get_or_insert((parent, number), fresh)
  if child == fresh {
    @entries.push(Entry {
      parent,
      leap: @leap_below(parent),
      name: number,
      depth: @depth(parent) + 1,
    })
  }

  child
}

// Two leaps of the same length are joined, as in Myers's random-access stack.
fn Volume.leap_below(self, parent: Folder) -> Folder {
  first = @leap(parent)
  second = @leap(first)
  if @depth(parent) - @depth(first) == @depth(first) - @depth(second) { second } else { parent }
}

fn Volume.leap(self, folder: Folder) -> Folder { @entries[u32(folder)].leap }

pub fn Volume.parent(self, folder: Folder) -> Folder { @entries[u32(folder)].parent }

fn Volume.depth(self, folder: Folder) -> u32 { @entries[u32(folder)].depth }

// Whether `folder` is `outer`, or is anywhere inside it.
pub fn Volume.is_within(self, folder: Folder, outer: Folder) -> Bool {
  claim result == @lies_within(folder, outer)

  if outer == top_folder { return true }
  var at = folder
  while @depth(at) > @depth(outer) {
    // Going up doesn't change the answer, since `outer` is no deeper than where this stops.
    invariant @lies_within(at, outer) == @lies_within(folder, outer)

    proof leaps_to_ancestor(self, at, outer)
    at = if @depth(@leap(at)) >= @depth(outer) { @leap(at) } else { @parent(at) }
  }

  at == outer
}

proof fn leaps_to_ancestor(volume: Volume, folder: Folder, outer: Folder) {
  require u32(folder) < volume.entries.size, u32(outer) < volume.entries.size
  decreases u32(folder)

  spec leap = volume.leap(folder)
  claim volume.depth(leap) <= volume.depth(folder)
  claim if volume.depth(leap) >= volume.depth(outer) {
    volume.lies_within(leap, outer) == volume.lies_within(folder, outer)
  }

  if folder != top_folder {
    leaps_to_ancestor(volume, volume.parent(folder), outer)
    leaps_to_ancestor(volume, volume.leap(volume.parent(folder)), outer)
  }
}

// The same for claims, by going up from parent to parent.
pub spec fn Volume.lies_within(self, folder: Folder, outer: Folder) -> Bool {
  decreases u32(folder)
  claim if result and folder != outer and outer != top_folder {
    @entries.get(u32(outer)) is some(high)
      and @entries.get(u32(folder)) is some(low)
      and high.depth < low.depth
  }

  outer == top_folder
    or folder == outer
    or folder != top_folder
      and @entries.get(u32(folder)) is some(entry)
      and @lies_within(entry.parent, outer)
}

// Whether a folder comes first in a walk that visits each one just before all that's inside it.
fn Volume.comes_before(self, first: Folder, second: Folder) -> Bool {
  var a = first, b = second
  while @depth(a) > @depth(b) { a = @rise(a, to: @depth(b)) }
  while @depth(b) > @depth(a) { b = @rise(b, to: @depth(a)) }
  if a == b { return @depth(first) < @depth(second) }

  // Folders of the same depth have leaps of the same length.
  while @parent(a) != @parent(b) {
    (a, b) = if @leap(a) != @leap(b) { (@leap(a), @leap(b)) } else { (@parent(a), @parent(b)) }
  }

  u32(a) < u32(b)
}

// Takes the longest step up that doesn't pass a depth.
fn Volume.rise(self, folder: Folder, to: u32) -> Folder {
  if @depth(@leap(folder)) >= to { @leap(folder) } else { @parent(folder) }
}

// Marks a folder and all that it's inside, for good.
pub fn Volume.mark(edit self, folder: Folder) {
  if @marked.has(folder) { return }
  @marked[folder] = []
  trail = Trail(@branches_off.size)
  @trails.grow_to(Int(folder) + 1, trail)
  var at = folder
  loop {
    @trails[u32(at)] = trail
    if at == top_folder { return @branches_off.push(none) }
    parent = @parent(at)
    was_marked = @marked.has(parent)
    @marked.get_or_insert(parent, []).push(at)
    if was_marked { return @branches_off.push(parent) }
    at = parent
  }
}

// Returns those of some marked folders that are inside one of the list's masks. No folder is inside
// itself.
pub fn Volume.masked(self, spots: [Spot]) -> Set<Folder> {
  @masked_by_trails(spots, max_steps: 8 * spots.size) else @masked_by_sorting(spots)
}

// Goes up from each folder a whole trail at a time, so its depth doesn't matter, and never
// takes the same step twice. It may give up, since there can be far more trails than the list has
// folders.
fn Volume.masked_by_trails(self, spots: [Spot], max_steps: Int) -> Set<Folder>? {
  // These are read in a loop of their own, so that the cache misses overlap.
  own_trails = spots.map(spot => @trails[u32(spot.folder)])

  // A trail's folders are masked from its highest mask down, and a higher one has a lower number.
  var highest = Map<Trail, u32>()
  highest.reserve(spots.size)
  for i, Spot { folder, is_mask } in spots {
    if not is_mask { continue }
    edit number = highest.get_or_insert(own_trails[i], u32(folder))
    number = min(number, u32(folder))
  }

  // For each folder that a trail has been seen to branch off, whether it's a mask or inside one.
  var known = Map<Folder, Bool>(), found = Set<Folder>()
  for i, Spot { folder, .. } in spots {
    var trail = own_trails[i]
    var is_masked = highest.get(trail) is some(mask) and mask < u32(folder)
    first_new = known.size
    while not is_masked and @branches_off[trail] is some(fork) {
      if known.get(fork) is some(answer) {
        is_masked = answer
        break
      }

      if known.size >= max_steps { return none }
      known[fork] = false
      trail = @trails[u32(fork)]
      is_masked = highest.get(trail) is some(mask) and mask <= u32(fork)
    }

    if not is_masked { continue }
    found.add(folder)
    for at in first_new..known.size { known.value_at(at) = true }
  }

  found
}

// Each comparison has to go up from both folders, so this is some twenty times slower if they're
// deep.
fn Volume.masked_by_sorting(self, spots: [Spot]) -> Set<Folder> {
  var sorted = copy spots, found = Set<Folder>()
  sorted.sort_with((a, b) => @comes_before(a.folder, b.folder))

  // Then only the latest mask can hide a folder.
  var latest: Folder? = none
  for Spot { folder, is_mask } in sorted {
    if latest is some(mask) and mask != folder and @is_within(folder, mask) {
      found.add(folder)
    } else if is_mask {
      latest = folder
    }
  }

  found
}

// Lists the marked folders that are inside one, or gives up if there are more than `at_most`.
pub fn Volume.marked_inside(self, outer: Folder, at_most: Size) -> List<Folder>? {
  var found = List<Folder>(), done = 0, next = some(outer)
  while next is some(folder) {
    if @marked.get(folder) is some(children) {
      if found.size + children.size > at_most { return none }
      found.extend(children)
    }

    next = found.get(done)
    done += 1
  }

  found
}

// Returns the way down from `outer` to `folder`, such as "/a/b". It's empty if they're the same.
pub fn Volume.path_from(self, outer: Folder, folder: Folder) -> Text {
  require @is_within(folder, outer)

  var names = List<u32>(), at = folder
  for _ in @depth(outer)..@depth(folder) {
    names.push(@entries[u32(at)].name)
    at = @parent(at)
  }

  var path = ""
  for name in reverse names { path.add("/{@names.key_at(name)}") }
  path
}
