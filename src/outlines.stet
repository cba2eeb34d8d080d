// Turns the corners of a square-cornered outline into a region.
import ./rects { Rect }
import ./regions

pub data Corner { x: Int, y: Int }

pub type OutlineError = too_few_corners | slanted(Corner, Corner) | crosses_itself(Corner)

// The corners may go round either way, and the first may be repeated at the end.
pub fn fill(given: [Corner]) -> List<Rect> {
  var corners = copy given
  corners.dedup()
  if corners.size > 1 and corners.first() == corners.last() { _ = corners.pop() }
  if corners.size < 4 { fail OutlineError.too_few_corners }

  sides = List.filled_by(corners.size, i => side(corners[i], corners[(i + 1) % corners.size]))
  check_simple(sides)

  // A point is inside if an odd number of north-south sides are to its east.
  box = regions.bounds(sides)
  var inside = List<Rect>()
  for wall in sides {
    if wall.height() == 1 or wall.west == box.west { continue }

    shadow = [Rect { west: box.west, south: wall.south, east: wall.west, north: wall.north - 1 }]
    inside = regions.runs(regions.subtract(inside, shadow) + regions.subtract(shadow, inside))
  }

  inside
}

// All the whole points on a side, with both its ends.
fn side(from: Corner, to: Corner) -> Rect {
  if from.x != to.x and from.y != to.y { fail OutlineError.slanted(from, to) }

  Rect {
    west: min(from.x, to.x),
    south: min(from.y, to.y),
    east: max(from.x, to.x) + 1,
    north: max(from.y, to.y) + 1,
  }
}

// A side may only meet its two neighbors, and each of them at one point.
fn check_simple(sides: [Rect]) {
  for later in 0..sides.size {
    for earlier in 0..later {
      common = sides[earlier].intersection(sides[later]) else continue
      are_neighbors = later - earlier == 1 or later - earlier == sides.size - 1
      if not are_neighbors or common.area() > 1 {
        fail OutlineError.crosses_itself(Corner { x: common.west, y: common.south })
      }
    }
  }
}
