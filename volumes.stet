// One piece of storage, such as a drive: a tree of named folders. It knows nothing of mounts.

// A folder's number in its volume. Folders are never removed or moved.
pub type Folder = distinct u32

pub const top_folder: Folder = 0

// `name` is a position in the volume's names. The top folder is its own parent.
type Entry { parent: Folder, name: u32, depth: u32 }

// Names are numbered, so that the large table has small keys that are compared in place. With a
// million folders, a lookup takes half as long as with a Map of names in each folder.
pub type Volume {
  pub readonly name: Text,
  entries: List<Entry>,
  names: Map<Text, ()>,
  children: Map<(Folder, u32), Folder>,
}

pub fn Volume.new(name: Str) -> Volume {
  Volume {
    name,
    entries: [Entry { parent: top_folder, name: 0, depth: 0 }],
    names: Map.of_pairs([("", ())]),
    children: Map(),
  }
}

pub inline fn Volume.child(self, parent: Folder, name: Str) -> Folder? {
  @children.get((parent, u32(try @names.position(name))))
}

// Returns the folder with this name, which is made if it's missing.
pub fn Volume.make_child(edit self, parent: Folder, name: Str) -> Folder {
  number = u32(@names.position_or_insert(name, ()))
  fresh = Folder(u32(@entries.size))
  child = @children.get_or_insert((parent, number), fresh)
  if child == fresh {
    @entries.push(Entry { parent, name: number, depth: @depth(parent) + 1 })
  }

  child
}

pub fn Volume.parent(self, folder: Folder) -> Folder { @entries[u32(folder)].parent }

fn Volume.depth(self, folder: Folder) -> u32 { @entries[u32(folder)].depth }

// Whether `folder` is `outer`, or is anywhere inside it.
pub fn Volume.is_within(self, folder: Folder, outer: Folder) -> Bool {
  if outer == top_folder { return true }
  var at = folder
  for _ in @depth(outer)..@depth(folder) { at = @parent(at) }
  at == outer
}

// Returns the way down from `outer` to `folder`, such as "/a/b". It's empty if they're the same.
pub fn Volume.path_from(self, outer: Folder, folder: Folder) -> Text {
  require @is_within(folder, outer)

  var names = List<u32>(), at = folder
  for _ in @depth(outer)..@depth(folder) {
    names.push(@entries[u32(at)].name)
    at = @parent(at)
  }

  var path = ""
  for name in reverse names { path.add("/{@names.key_at(name)}") }
  path
}
