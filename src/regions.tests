type Small = Int where 0 <= it <= 7
data Patch { x: Small, y: Small, extra_width: Small, extra_height: Small }

fn Patch.rect(self) -> Rect { Rect.sized(@x, @y, @extra_width + 1, @extra_height + 1) }

// A square with these patches taken out of it.
fn shape(patches: [Patch]) -> List<Rect> {
  subtract([Rect.sized(0, 0, 14, 14)], patches.map(patch => patch.rect()))
}

test "an inset keeps the points that have the region all around them" (
  patches: [Patch; 3],
  border: Small,
) {
  region = shape(patches)
  inner = inset(region, border)
  for x in -1..15 {
    for y in -1..15 {
      around = Rect.sized(x, y, 1, 1).grown(border, border)
      is_kept = area(region.filter_map(rect => rect.intersection(around))) == around.area()
      expect inner.count(rect => rect.has(x, y)) == Int(is_kept)
    }
  }
}

test "runs cover the same points, and reach from edge to edge" (patches: [Patch; 4]) {
  region = shape(patches)
  found = runs(region)
  expect area(found) == area(region) and subtract(region, found).is_empty()
  expect found.all(
    run => area(region.filter_map(rect => rect.intersection(run.grown(1, 0)))) == run.area()
  )
  expect runs(shape(patches.reversed())) == found
}

test "an L has other runs going north-south, and its middle is in its larger arm" {
  ell = [Rect.sized(0, 0, 9, 2), Rect.sized(0, 2, 3, 5)]
  expect north_south_runs(ell) == [Rect.sized(0, 0, 3, 7), Rect.sized(3, 0, 6, 2)]
  expect middle(ell) == (4, 1)
}

test "a wall right across makes two islands, and one with a gap doesn't" {
  square = [Rect.sized(0, 0, 10, 10)]
  expect islands(subtract(square, [Rect.sized(4, 0, 2, 10)])).size == 2
  expect islands(subtract(square, [Rect.sized(4, 1, 2, 9)])).size == 1
  expect islands([Rect.sized(0, 0, 1, 1), Rect.sized(1, 1, 1, 1)]).size == 2
}
