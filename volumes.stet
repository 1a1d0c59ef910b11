// One piece of storage, such as a drive: a tree of named folders. It knows nothing of mounts.

// A folder's number in its volume. Folders are never removed or moved.
pub type Folder = distinct u32

pub const top_folder: Folder = 0

// `name` is a position in the volume's names. The top folder is its own parent.
// `leap` is an ancestor 1, 3, 7 or so on levels up, so that any other is only a few steps away.
type Entry { parent: Folder, leap: Folder, name: u32, depth: u32 }

// Names are numbered, so that the large table has small keys that are compared in place. With a
// million folders, a lookup takes half as long as with a Map of names in each folder.
pub type Volume {
  pub readonly name: Text,
  entries: List<Entry>,
  names: Map<Text, ()>,
  children: Map<(Folder, u32), Folder>,
}
  // The folders form a tree, in which each comes after its parent and is one deeper.
  claim @entries.first()?.depth == 0
  claim every i in 1..@entries.size {
    parent = u32(@entries[i].parent)
    parent < i and @entries[i].depth == @entries[parent].depth + 1
  }
  // A leap is one step to the parent, or that and two more leaps.
  claim @entries.first()?.leap == top_folder
  claim every i in 1..@entries.size {
    Entry { parent, leap, .. } = @entries[i]
    u32(leap) < i
      and (leap == parent
        or @entries.get(u32(parent)) is some(next) and @entries.get(u32(next.leap))?.leap == leap)
  }

pub fn Volume.new(name: Str) -> Volume {
  Volume {
    name,
    entries: [Entry { parent: top_folder, leap: top_folder, name: 0, depth: 0 }],
    names: Map.of_pairs([("", ())]),
    children: Map(),
  }
}

pub fn Volume.has(self, folder: Folder) -> Bool { u32(folder) < @entries.size }

pub inline fn Volume.child(self, parent: Folder, name: Str) -> Folder? {
  @children.get((parent, u32(try @names.position(name))))
}

// Returns the folder with this name, which is made if it's missing.
pub fn Volume.make_child(edit self, parent: Folder, name: Str) -> Folder {
  number = u32(@names.position_or_insert(name, ()))
  fresh = Folder(u32(@entries.size))
  child = @children.get_or_insert((parent, number), fresh)
  if child == fresh {
    @entries.push(Entry {
      parent,
      leap: @leap_below(parent),
      name: number,
      depth: @depth(parent) + 1,
    })
  }

  child
}

// Two leaps of the same length are joined, as in Myers's random-access stack.
fn Volume.leap_below(self, parent: Folder) -> Folder {
  first = @leap(parent)
  second = @leap(first)
  if @depth(parent) - @depth(first) == @depth(first) - @depth(second) { second } else { parent }
}

fn Volume.leap(self, folder: Folder) -> Folder { @entries[u32(folder)].leap }

pub fn Volume.parent(self, folder: Folder) -> Folder { @entries[u32(folder)].parent }

// The same, except that the top folder has none.
pub fn Volume.above(self, folder: Folder) -> Folder? {
  if folder == top_folder { none } else { @parent(folder) }
}

fn Volume.depth(self, folder: Folder) -> u32 { @entries[u32(folder)].depth }

// Whether `folder` is `outer`, or is anywhere inside it.
pub fn Volume.is_within(self, folder: Folder, outer: Folder) -> Bool {
  claim result == @lies_within(folder, outer)

  if outer == top_folder { return true }
  var at = folder
  while @depth(at) > @depth(outer) {
    // Going up doesn't change the answer, since `outer` is no deeper than where this stops.
    invariant @lies_within(at, outer) == @lies_within(folder, outer)

    proof leaps_to_ancestor(self, at, outer)
    at = if @depth(@leap(at)) >= @depth(outer) { @leap(at) } else { @parent(at) }
  }

  at == outer
}

proof fn leaps_to_ancestor(volume: Volume, folder: Folder, outer: Folder) {
  require u32(folder) < volume.entries.size, u32(outer) < volume.entries.size
  decreases u32(folder)

  spec leap = volume.leap(folder)
  claim volume.depth(leap) <= volume.depth(folder)
  claim if volume.depth(leap) >= volume.depth(outer) {
    volume.lies_within(leap, outer) == volume.lies_within(folder, outer)
  }

  if folder != top_folder {
    leaps_to_ancestor(volume, volume.parent(folder), outer)
    leaps_to_ancestor(volume, volume.leap(volume.parent(folder)), outer)
  }
}

// The same for claims, by going up from parent to parent.
pub spec fn Volume.lies_within(self, folder: Folder, outer: Folder) -> Bool {
  decreases u32(folder)
  claim if result and folder != outer and outer != top_folder {
    @entries.get(u32(outer)) is some(high)
      and @entries.get(u32(folder)) is some(low)
      and high.depth < low.depth
  }

  outer == top_folder
    or folder == outer
    or folder != top_folder
      and @entries.get(u32(folder)) is some(entry)
      and @lies_within(entry.parent, outer)
}

// Whether a folder comes first in a walk that visits each one just before all that's inside it.
pub fn Volume.comes_before(self, first: Folder, second: Folder) -> Bool {
  var a = first, b = second
  while @depth(a) > @depth(b) { a = @rise(a, to: @depth(b)) }
  while @depth(b) > @depth(a) { b = @rise(b, to: @depth(a)) }
  if a == b { return @depth(first) < @depth(second) }

  // Folders of the same depth have leaps of the same length.
  while @parent(a) != @parent(b) {
    (a, b) = if @leap(a) != @leap(b) { (@leap(a), @leap(b)) } else { (@parent(a), @parent(b)) }
  }

  u32(a) < u32(b)
}

// Takes the longest step up that doesn't pass a depth.
fn Volume.rise(self, folder: Folder, to: u32) -> Folder {
  if @depth(@leap(folder)) >= to { @leap(folder) } else { @parent(folder) }
}

// Returns the way down from `outer` to `folder`, such as "/a/b". It's empty if they're the same.
pub fn Volume.path_from(self, outer: Folder, folder: Folder) -> Text {
  require @is_within(folder, outer)

  var names = List<u32>(), at = folder
  for _ in @depth(outer)..@depth(folder) {
    names.push(@entries[u32(at)].name)
    at = @parent(at)
  }

  var path = ""
  for name in reverse names { path.add("/{@names.key_at(name)}") }
  path
}
