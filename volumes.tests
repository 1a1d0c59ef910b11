test "a name is found only in the folder where it was made" {
  var volume = Volume.new("disk")
  home = volume.make_child(top_folder, "home")
  inner = volume.make_child(home, "home")
  expect inner != home and volume.make_child(top_folder, "home") == home
  expect volume.child(top_folder, "home") == home and volume.child(home, "home") == inner
  expect volume.child(inner, "home") is none and volume.child(top_folder, "Home") is none
  expect volume.parent(inner) == home and volume.parent(top_folder) == top_folder
}

test "a folder is within itself and its ancestors, and nothing else" {
  var volume = Volume.new("disk")
  a = volume.make_child(top_folder, "a")
  ab = volume.make_child(a, "b")
  abc = volume.make_child(ab, "c")
  other = volume.make_child(top_folder, "ab")
  expect volume.is_within(abc, each(top_folder, a, ab, abc))
  expect not volume.is_within(abc, other) and not volume.is_within(a, ab)
  expect not volume.is_within(other, a) and not volume.is_within(top_folder, a)
  expect volume.path_from(top_folder, abc) == "/a/b/c" and volume.path_from(a, abc) == "/b/c"
  expect volume.path_from(abc, abc) == ""
}

test "folders are in the order of their ways down from the top" (picks: List<(u8, u8)>) {
  // Each pick adds a branch, which is long enough to have leaps.
  var volume = Volume.new("disk"), ways: List<List<u32>> = [[0]]
  for i, (pick, length) in picks.first_items(12) {
    var way = copy ways[Int(pick) % ways.size]
    for _ in 0..=length % 20 {
      way.push(u32(volume.make_child(Folder(way[way.size - 1]), "{i}")))
      ways.push(way)
    }
  }

  for a, first in ways {
    for b, second in ways {
      expect volume.comes_before(Folder(u32(a)), Folder(u32(b))) == (first < second)
    }
  }
}
