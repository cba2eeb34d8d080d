// A model of the floor, a point at a time, which uses none of the program's geometry.
import ./patterns { Pattern }
import ./plans { Compass, Heading, Kind, Plan }

pub fn is_in(plan: Plan, kind: Kind, x: Int, y: Int) -> Bool {
  plan.places.any(
    place => place.kind == kind
      and place.region.any(rect => rect.west <= x < rect.east and rect.south <= y < rect.north)
  )
}

pub fn is_floor(plan: Plan, x: Int, y: Int) -> Bool {
  (is_in(plan, :room, x, y) or is_in(plan, :door, x, y)) and not is_in(plan, :cabinet, x, y)
}

pub fn is_field(plan: Plan, x: Int, y: Int) -> Bool {
  gap = plan.settings.gap
  for u in x - gap..=x + gap {
    for v in y - gap..=y + gap {
      if not is_floor(plan, u, v) { return false }
    }
  }

  true
}

// The last point of floor that's reached by going straight on.
pub fn walk(plan: Plan, from: (Int, Int), way: Compass) -> (Int, Int) {
  (dx, dy) = match way {
    :north => (0, 1)
    :east => (1, 0)
    :south => (0, -1)
    :west => (-1, 0)
  }

  var x = from.0, y = from.1
  while is_floor(plan, x + dx, y + dy) {
    x += dx
    y += dy
  }

  (x, y)
}

// How much floor is in line with this point of it, going both ways.
pub fn span(plan: Plan, at: (Int, Int), heading: Heading) -> Int {
  match heading {
    :east_west => walk(plan, at, :east).0 + 1 - walk(plan, at, :west).0
    :north_south => walk(plan, at, :north).1 + 1 - walk(plan, at, :south).1
  }
}

// The row and column of the tile at this point, or none in a joint.
pub fn tile_number(pattern: Pattern, x: Int, y: Int) -> (Int, Int)? {
  (along, across) = if pattern.heading == :east_west { (x, y) } else { (y, x) }
  (pitch, row_pitch) = (pattern.tile.length + pattern.joint, pattern.tile.width + pattern.joint)
  row = (across - pattern.across).floor_div(row_pitch)
  shift = row_shift(pattern, row)
  if (across - pattern.across).floor_mod(row_pitch) >= pattern.tile.width { return none }
  if (along - pattern.along - shift).floor_mod(pitch) >= pattern.tile.length { return none }

  (row, (along - pattern.along - shift).floor_div(pitch))
}

pub fn row_shift(pattern: Pattern, row: Int) -> Int {
  pitch = pattern.tile.length + pattern.joint
  match pattern.stagger {
    :straight => 0
    :half => [0, pitch / 2][row.floor_mod(2)]
    :third if pattern.is_mirrored => [0, 2 * pitch / 3, pitch / 3][row.floor_mod(3)]
    :third => [0, pitch / 3, 2 * pitch / 3][row.floor_mod(3)]
  }
}
