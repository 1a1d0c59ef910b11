import random
import ./volumes { top_folder }

test "the marked folders inside one are those on the way to a mark" (picks: List<(u8, Bool)>) {
  var volume = Volume.new("disk"), marks = MountPoints.new()
  var folders: List<Folder> = [top_folder], mounted = List<Folder>()
  for i, (pick, is_marked) in picks {
    folder = folders[Int(pick) % folders.size]
    folders.push(volume.make_child(folder, "{i}"))
    if is_marked {
      marks.mark(volume, folder)
      mounted.push(folder)
    }
  }

  for outer in folders {
    expected = folders.filter(folder => {
      folder != outer
        and volume.is_within(folder, outer)
        and mounted.any(point => volume.is_within(point, folder))
    })

    found = marks.marked_inside(outer, at_most: expected.size) else panic("they're few enough")
    expect found.sorted_by(folder => u32(folder)) == expected
    if expected.size > 0 {
      expect marks.marked_inside(outer, at_most: expected.size - 1) is none
    }
  }
}

test "both ways find just the folders that are inside a mask" (seed: u32) {
  // Folders are made and marked in any order, so the trails have all kinds of lengths.
  var rng = random.new(seed), volume = Volume.new("disk"), marks = MountPoints.new()
  var folders: List<Folder> = [top_folder], points = List<Point>()
  for i in 0..60 {
    parent = rng.choice(folders.last_items(1 + rng.below(8))) else panic("there are some")
    folders.push(volume.make_child(parent, "{i}"))
    if rng.chance(0.5) { continue }
    folder = rng.choice(folders) else panic("there are some")
    marks.mark(volume, folder)
    if rng.chance(0.7) { points.push(Point { folder, is_mask: rng.chance(0.3) }) }
  }

  rng.shuffle(edit points)
  expected = Set.of(points.map(point => point.folder).filter(folder => {
    points.any(
      mask => mask.is_mask and mask.folder != folder and volume.is_within(folder, mask.folder)
    )
  }))

  expect marks.masked_by_trails(volume, points, max_steps: folders.size) == expected
  expect masked_by_sorting(volume, points) == expected
}

test "a mask is found beyond more trails than are worth following" {
  var volume = Volume.new("disk"), marks = MountPoints.new()
  var folders: List<Folder> = [top_folder]
  for i in 0..100 {
    marks.mark(volume, folders[i])
    folders.push(volume.make_child(folders[i], "down"))
  }

  points = [
    Point { folder: folders[99], is_mask: false },
    Point { folder: folders[1], is_mask: true },
  ]
  expect marks.masked_by_trails(volume, points, max_steps: 16) is none
  expect marks.masked(volume, points) == Set.of([folders[99]])
}
