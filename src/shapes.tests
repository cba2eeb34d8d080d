// A model of one piece's shape, a point at a time: how thin it is, and whether it has a hole.
import ./rects { Rect }

pub type Points = Set<(Int, Int)>

// The points of each line that goes square across the piece, from one edge to the opposite one.
fn lines_across(points: Points) -> List<List<(Int, Int)>> {
  var found = List<List<(Int, Int)>>()
  for (x, y) in points {
    for (dx, dy) in [(1, 0), (0, 1)] {
      if points.has((x - dx, y - dy)) { continue }

      var width = 1
      while points.has((x + width * dx, y + width * dy)) { width += 1 }
      found.push(List.filled_by(width, step => (x + step * dx, y + step * dy)))
    }
  }

  found
}

pub fn thinnest_across(points: Points) -> Int {
  lines_across(points).map(line => line.size).min() else panic("a piece is never empty")
}

// The points at which the piece is narrower than the limit, one way or the other.
pub fn thin_part(points: Points, limit: Int) -> List<(Int, Int)> {
  lines_across(points).filter(line => line.size < limit).flat_map(line => line)
}

// The four square millimeters around a corner. Opposite ones are two apart in this list.
const quarters: List<(Int, Int)> = [(0, 0), (-1, 0), (-1, -1), (0, -1)]

// Each corner that has the piece on three sides, and the side where it hasn't.
fn inside_corners(points: Points) -> List<((Int, Int), Int)> {
  var found = List<((Int, Int), Int)>()
  for (x, y) in points {
    for (dx, dy) in quarters {
      around = quarters.map(((u, v)) => points.has((x - dx + u, y - dy + v)))
      if around.count(has => has) == 3 and around.find(false) is some(missing) {
        found.push_unique(((x - dx, y - dy), missing))
      }
    }
  }

  found
}

// The steps are fine enough to land on every millimeter line that's crossed, and between them.
fn runs_through(points: Points, from: (Int, Int), to: (Int, Int)) -> Bool {
  (dx, dy) = (to.0 - from.0, to.1 - from.1)
  steps = 2 * max(dx.abs(), 1) * max(dy.abs(), 1)
  for step in 1..steps {
    (x, y) = (from.0 * steps + dx * step, from.1 * steps + dy * step)
    if quarters.any(
      ((u, v)) => not points.has(((x + u).floor_div(steps), (y + v).floor_div(steps)))
    ) {
      return false
    }
  }

  true
}

pub fn shortest_neck(points: Points) -> Int {
  corners = inside_corners(points)
  var shortest = Int.max_value()
  for (from, way) in corners {
    for (to, other_way) in corners {
      if other_way == way + 2 and runs_through(points, from, to) {
        shortest = min(shortest, ((to.0 - from.0).pow(2) + (to.1 - from.1).pow(2)).isqrt())
      }
    }
  }

  shortest
}

// Whether water that's poured around the piece misses any of what's cut out of it. It runs between
// points that only meet at a corner.
pub fn has_dry_hole(points: Points, outer: Rect) -> Bool {
  tray = outer.grown(1, 1)
  var wet = Set<(Int, Int)>(), next: List<(Int, Int)> = [(tray.west, tray.south)]
  while next.pop() is some((x, y)) {
    if not tray.has(x, y) or points.has((x, y)) or wet.has((x, y)) { continue }

    wet.add((x, y))
    for u in x - 1..=x + 1 {
      for v in y - 1..=y + 1 { next.push((u, v)) }
    }
  }

  wet.size + points.size < tray.area()
}
