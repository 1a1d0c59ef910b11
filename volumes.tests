import random

test "a name is found only in the folder where it was made" {
  var volume = Volume.new("disk")
  home = volume.make_child(top_folder, "home")
  inner = volume.make_child(home, "home")
  expect inner != home and volume.make_child(top_folder, "home") == home
  expect volume.child(top_folder, "home") == home and volume.child(home, "home") == inner
  expect volume.child(inner, "home") is none and volume.child(top_folder, "Home") is none
  expect volume.parent(inner) == home and volume.parent(top_folder) == top_folder
}

test "a folder is within itself and its ancestors, and nothing else" {
  var volume = Volume.new("disk")
  a = volume.make_child(top_folder, "a")
  ab = volume.make_child(a, "b")
  abc = volume.make_child(ab, "c")
  other = volume.make_child(top_folder, "ab")
  expect volume.is_within(abc, each(top_folder, a, ab, abc))
  expect not volume.is_within(abc, other) and not volume.is_within(a, ab)
  expect not volume.is_within(other, a) and not volume.is_within(top_folder, a)
  expect volume.path_from(top_folder, abc) == "/a/b/c" and volume.path_from(a, abc) == "/b/c"
  expect volume.path_from(abc, abc) == ""
}

test "the marked folders inside one are those on the way to a mark" (picks: List<(u8, Bool)>) {
  var volume = Volume.new("disk"), folders: List<Folder> = [top_folder], marks = List<Folder>()
  for i, (pick, is_marked) in picks {
    folder = folders[Int(pick) % folders.size]
    folders.push(volume.make_child(folder, "{i}"))
    if is_marked {
      volume.mark(folder)
      marks.push(folder)
    }
  }

  for outer in folders {
    expected = folders.filter(folder => {
      folder != outer
        and volume.is_within(folder, outer)
        and marks.any(mark => volume.is_within(mark, folder))
    })

    found = volume.marked_inside(outer, at_most: expected.size) else panic("they're few enough")
    expect found.sorted_by(folder => u32(folder)) == expected
    if expected.size > 0 {
      expect volume.marked_inside(outer, at_most: expected.size - 1) is none
    }
  }
}

test "folders are in the order of their ways down from the top" (picks: List<(u8, u8)>) {
  // Each pick adds a branch, which is long enough to have leaps.
  var volume = Volume.new("disk"), ways: List<List<u32>> = [[0]]
  for i, (pick, length) in picks.first_items(12) {
    var way = copy ways[Int(pick) % ways.size]
    for _ in 0..=length % 20 {
      way.push(u32(volume.make_child(Folder(way[way.size - 1]), "{i}")))
      ways.push(way)
    }
  }

  for a, first in ways {
    for b, second in ways {
      expect volume.comes_before(Folder(u32(a)), Folder(u32(b))) == (first < second)
    }
  }
}

test "both ways find just the folders that are inside a mask" (seed: u32) {
  // Folders are made and marked in any order, so the trails have all kinds of lengths.
  var rng = random.new(seed), volume = Volume.new("disk")
  var folders: List<Folder> = [top_folder], spots = List<Spot>()
  for i in 0..60 {
    parent = rng.choice(folders.last_items(1 + rng.below(8))) else panic("there are some")
    folders.push(volume.make_child(parent, "{i}"))
    if rng.chance(0.5) { continue }
    folder = rng.choice(folders) else panic("there are some")
    volume.mark(folder)
    if rng.chance(0.7) { spots.push(Spot { folder, is_mask: rng.chance(0.3) }) }
  }

  rng.shuffle(edit spots)
  expected = Set.of(spots.map(spot => spot.folder).filter(folder => {
    spots.any(
      mask => mask.is_mask and mask.folder != folder and volume.is_within(folder, mask.folder)
    )
  }))

  expect volume.masked_by_trails(spots, max_steps: folders.size) == expected
  expect volume.masked_by_sorting(spots) == expected
}

test "a mask is found beyond more trails than are worth following" {
  var volume = Volume.new("disk"), folders: List<Folder> = [top_folder]
  for i in 0..100 {
    volume.mark(folders[i])
    folders.push(volume.make_child(folders[i], "down"))
  }

  spots = [Spot { folder: folders[99], is_mask: false }, Spot { folder: folders[1], is_mask: true }]
  expect volume.masked_by_trails(spots, max_steps: 16) is none
  expect volume.masked(spots) == Set.of([folders[99]])
}
