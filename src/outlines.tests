fn outline(points: [(Int, Int)]) -> List<Rect> { fill(points.map(((x, y)) => Corner { x, y })) }

test "an L is filled whichever way its corners go round" {
  corners = [(0, 0), (30, 0), (30, 10), (10, 10), (10, 20), (0, 20)]
  expected = [Rect.sized(0, 0, 30, 10), Rect.sized(0, 10, 10, 10)]
  expect outline(corners) == expected
  expect outline(corners.reversed()) == expected
}

test "a repeated first corner and a point along a wall are harmless" {
  expect outline([(0, 0), (5, 0), (9, 0), (9, 4), (0, 4), (0, 0)]) == [Rect.sized(0, 0, 9, 4)]
}

test "an outline that isn't a square-cornered loop is refused" {
  expect outline([(0, 0), (9, 0), (9, 4)]) fails :too_few_corners
  expect outline([(0, 0), (9, 0), (9, 4), (1, 4)]) fails :slanted(_, _)
  expect outline([(0, 0), (9, 0), (5, 0), (2, 0)]) fails :crosses_itself(_)
  expect outline([(0, 0), (4, 0), (4, 8), (8, 8), (8, 4), (0, 4)]) fails :crosses_itself(Corner {
    x: 4,
    y: 4,
  })
}

type Height = Int where 1 <= it <= 5

test "a skyline is filled up to each of its roofs" (heights: [Height; 6], is_on_its_side: Bool) {
  var corners: List<(Int, Int)> = [(18, -1), (0, -1)], towers = List<Rect>()
  for i, height in heights {
    corners.extend([(3 * i, height), (3 * i + 3, height)])
    towers.push(Rect.sized(3 * i, -1, 3, height + 1))
  }

  if is_on_its_side {
    corners = corners.map(((x, y)) => (y, x))
    towers = regions.transposed(towers)
  }

  expect outline(corners) == regions.runs(towers)
}
