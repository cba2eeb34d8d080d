fn outline(points: [(Int, Int)]) -> List<Rect> { fill(points.map(((x, y)) => Corner { x, y })) }

test "an L is filled whichever way its corners go round" {
  corners = [(0, 0), (30, 0), (30, 10), (10, 10), (10, 20), (0, 20)]
  expected = [Rect.sized(0, 0, 30, 10), Rect.sized(0, 10, 10, 10)]
  expect outline(corners) == expected
  expect outline(corners.reversed()) == expected
}

test "a repeated first corner and a point along a wall are harmless" {
  expect outline([(0, 0), (5, 0), (9, 0), (9, 4), (0, 4), (0, 0)]) == [Rect.sized(0, 0, 9, 4)]
}

test "an outline that isn't a square-cornered loop is refused" {
  expect outline([(0, 0), (9, 0), (9, 4)]) fails :too_few_corners
  expect outline([(0, 0), (9, 0), (9, 4), (1, 4)]) fails :slanted(_, _)
  expect outline([(0, 0), (9, 0), (5, 0), (2, 0)]) fails :crosses_itself(_)
  expect outline([(0, 0), (4, 0), (4, 8), (8, 8), (8, 4), (0, 4)]) fails :crosses_itself(Corner {
    x: 4,
    y: 4,
  })
}

type Height = Int where 1 <= it <= 5

test "a skyline is filled up to each of its roofs" (heights: [Height; 6], is_on_its_side: Bool) {
  var corners: List<(Int, Int)> = [(18, -1), (0, -1)], towers = List<Rect>()
  for i, height in heights {
    corners.extend([(3 * i, height), (3 * i + 3, height)])
    towers.push(Rect.sized(3 * i, -1, 3, height + 1))
  }

  if is_on_its_side {
    corners = corners.map(((x, y)) => (y, x))
    towers = regions.transposed(towers)
  }

  expect outline(corners) == regions.runs(towers)
}

type Coordinate = Int where 0 <= it <= 6
type Turns = List<(Coordinate, Coordinate)> where 2 <= it.size <= 6

// Every whole point on the way round, with its first but not its last.
fn points_on(corners: [(Int, Int)]) -> List<(Int, Int)> {
  var points = List<(Int, Int)>(), x = corners[0].0, y = corners[0].1
  for (to_x, to_y) in corners[1..] + corners[..1] {
    while (x, y) != (to_x, to_y) {
      points.push((x, y))
      x += (to_x - x).sign()
      y += (to_y - y).sign()
    }
  }

  points
}

test "a loop is filled if it never meets itself, with just what it winds around" (turns: Turns) {
  var corners = List<(Int, Int)>()
  for i, (x, y) in turns { corners.extend([(x, y), (turns[(i + 1) % turns.size].0, y)]) }

  path = points_on(corners)
  is_simple = path.size >= 4 and Set.of(path).size == path.size
  region = outline(corners) catch _ {
    expect not is_simple
    return
  }

  expect is_simple
  for x in -1..=6 {
    for y in -1..=6 {
      // The steps east that pass north of this square, less the steps west.
      var winding = 0
      for i, from in path {
        to = path[(i + 1) % path.size]
        if min(from.0, to.0) == x and from.1 > y { winding += to.0 - from.0 }
      }

      expect region.count(rect => rect.has(x, y)) == winding.abs()
    }
  }
}
