// `how_far_off` works by remainders. This checks it against a tape held to the pattern's own tiles.
part of alignments

// How far off the tile with this south-west corner is, or the joint to its north or east.
spec fn tile_off(wish: Wish, pattern: Pattern, x: Int, y: Int, gap: Int) -> Int {
  match wish {
    :center(middle, axis, anchor) => {
      Rect { west, south, east, north } = anchor.outer
      (start, both_sides) = if axis == :x { (x, west + east) } else { (y, south + north) }
      end = start + side_length(pattern, axis)
      to_tile = (start + end - both_sides).abs() / 2
      to_joint = (end + end + pattern.joint - both_sides).abs() / 2
      if middle == :tile {
        to_tile
      } else if middle == :joint {
        to_joint
      } else {
        min(to_tile, to_joint)
      }
    }
    :full(side, anchor) => {
      (axis, start): (Axis, Int) = if side is :east | :west { (:x, x) } else { (:y, y) }
      (start - full_start(side, anchor, side_length(pattern, axis), gap)).abs()
    }
    :laid(west, south) => max((x - west).abs(), (y - south).abs())
  }
}

spec fn side_length(pattern: Pattern, axis: Axis) -> Int {
  if (axis == :x) == (pattern.heading == :east_west) {
    pattern.tile.length
  } else {
    pattern.tile.width
  }
}

// Along the rows, only the tiles count whose row, with its joint, holds the middle of the place.
spec fn tile_counts(wish: Wish, pattern: Pattern, x: Int, y: Int) -> Bool {
  is_corner(pattern, x, y) and match wish {
    :center(_, axis, anchor) => is_in_right_row(pattern, axis == :x, anchor.outer, x, y)
    :full(side, anchor) => is_in_right_row(pattern, side is :east | :west, anchor.outer, x, y)
    :laid(_, _) => true
  }
}

spec fn is_in_right_row(pattern: Pattern, is_x: Bool, place: Rect, x: Int, y: Int) -> Bool {
  row_pitch = pattern.tile.width + pattern.joint
  if pattern.heading == :east_west {
    not is_x or y <= (place.south + place.north).floor_div(2) < y + row_pitch
  } else {
    is_x or x <= (place.west + place.east).floor_div(2) < x + row_pitch
  }
}

// Nobody is told that a position is farther off than one of its tiles is.
pub proof fn no_tile_is_nearer(wish: Wish, pattern: Pattern, x: Int, y: Int, gap: Int) {
  require tile_counts(wish, pattern, x, y)
  claim how_far_off(wish, pattern, gap) <= tile_off(wish, pattern, x, y, gap)

  (along, across) = if pattern.heading == :east_west { (x, y) } else { (y, x) }
  (pitch, row_pitch) = (pattern.tile.length + pattern.joint, pattern.tile.width + pattern.joint)
  (rows, row) = (pattern.stagger.rows, row_in_repeat(pattern, across))
  index = (across - pattern.across).floor_div(row_pitch)
  column = (along - row_start(pattern, row)).floor_div(pitch)
  prove across == pattern.across + index * row_pitch
  prove along == row_start(pattern, row) + column * pitch
  match wish {
    :center(middle, axis, anchor) => {
      (start, size) = tile_met(pattern, axis, anchor.outer)
      (at, times) = met_at(pattern, axis, anchor.outer, x, y)
      prove at == start + times * (size + pattern.joint) by {
        is_met(pattern, axis, anchor.outer, x, y)
      }

      Rect { west, south, east, north } = anchor.outer
      both_sides = if axis == :x { west + east } else { south + north }
      step = size + pattern.joint
      no_line_is_nearer(both_sides, start + (start + size), 2 * step, times)
      no_line_is_nearer(both_sides, (start + size) + (start + step), 2 * step, times)
    }
    :full(side, anchor) => {
      axis: Axis = if side is :east | :west { :x } else { :y }
      (start, size) = tile_met(pattern, axis, anchor.outer)
      (_, times) = met_at(pattern, axis, anchor.outer, x, y)
      no_line_is_nearer(full_start(side, anchor, size, gap), start, size + pattern.joint, times)
    }
    :laid(west, south) => {
      (u, v) = if pattern.heading == :east_west { (west, south) } else { (south, west) }
      no_line_is_nearer(u, row_start(pattern, row), pitch, column)
      no_line_is_nearer(
        v,
        pattern.across + row * row_pitch,
        rows * row_pitch,
        index.floor_div(rows),
      )
      prove to_corner(pattern, row, west, south) <= tile_off(wish, pattern, x, y, gap)
    }
  }
}

// Where a tile starts on the axis, and how many tiles that is past `tile_met`.
spec fn met_at(pattern: Pattern, axis: Axis, place: Rect, x: Int, y: Int) -> (Int, Int) {
  (start, size) = tile_met(pattern, axis, place)
  at = if axis == :x { x } else { y }
  (at, (at - start).floor_div(size + pattern.joint))
}

proof fn is_met(pattern: Pattern, axis: Axis, place: Rect, x: Int, y: Int) {
  require is_corner(pattern, x, y), is_in_right_row(pattern, axis == :x, place, x, y)

  spec met = tile_met(pattern, axis, place)
  spec found = met_at(pattern, axis, place, x, y)
  claim found.0 == met.0 + found.1 * (met.1 + pattern.joint)

  if (axis == :x) == (pattern.heading == :east_west) {
    (across, both_sides) = if axis == :x {
      (y, place.south + place.north)
    } else {
      (x, place.west + place.east)
    }

    (middle, row_pitch) = (both_sides.floor_div(2), pattern.tile.width + pattern.joint)
    division_is(
      middle - pattern.across,
      row_pitch,
      (across - pattern.across).floor_div(row_pitch),
      middle - across,
    )
  }
}

proof fn no_line_is_nearer(at: Int, line: Int, period: Int, times: Int) {
  require period > 0
  claim apart(at, line, period) <= (at - line - times * period).abs()
}

// How many periods from `line` the nearest one is.
spec fn nearest_line(at: Int, line: Int, period: Int) -> Int {
  opaque

  claim period <= 0 or apart(at, line, period) == (at - line - result * period).abs()

  if period <= 0 { return 0 }

  (at - line).floor_div(period) + Int(2 * (at - line).floor_mod(period) > period)
}

// The corner of the tile in this row and column, which are counted from the pattern's slide.
spec fn corner_of(pattern: Pattern, row: Int, column: Int) -> (Int, Int) {
  along = row_start(pattern, row.floor_mod(pattern.stagger.rows))
    + column * (pattern.tile.length + pattern.joint)
  across = pattern.across + row * (pattern.tile.width + pattern.joint)
  if pattern.heading == :east_west { (along, across) } else { (across, along) }
}

proof fn is_a_corner(pattern: Pattern, row: Int, column: Int) {
  spec corner = corner_of(pattern, row, column)
  claim is_corner(pattern, corner.0, corner.1)

  (pitch, row_pitch) = (pattern.tile.length + pattern.joint, pattern.tile.width + pattern.joint)
  division_is(row * row_pitch, row_pitch, row, 0)
  division_is(column * pitch, pitch, column, 0)
}

spec fn is_as_near(wish: Wish, pattern: Pattern, corner: (Int, Int), gap: Int) -> Bool {
  tile_counts(wish, pattern, corner.0, corner.1)
    and tile_off(wish, pattern, corner.0, corner.1, gap) <= how_far_off(wish, pattern, gap)
}

// The tile that's `times` past `tile_met`.
spec fn corner_met(pattern: Pattern, axis: Axis, place: Rect, times: Int) -> (Int, Int) {
  if (axis == :x) != (pattern.heading == :east_west) { return corner_of(pattern, times, 0) }

  both_sides = if axis == :x { place.south + place.north } else { place.west + place.east }
  row = (both_sides.floor_div(2) - pattern.across).floor_div(pattern.tile.width + pattern.joint)
  corner_of(pattern, row, times)
}

proof fn met_counts(pattern: Pattern, axis: Axis, place: Rect, times: Int) {
  spec corner = corner_met(pattern, axis, place, times)
  spec met = tile_met(pattern, axis, place)
  claim is_corner(pattern, corner.0, corner.1)
  claim is_in_right_row(pattern, axis == :x, place, corner.0, corner.1)
  claim (if axis == :x { corner.0 } else { corner.1 }) == met.0 + times * (met.1 + pattern.joint)

  // Across the rows it's that many rows on, and along them it's in the row of the place's middle.
  both_sides = if axis == :x { place.south + place.north } else { place.west + place.east }
  row = (both_sides.floor_div(2) - pattern.across).floor_div(pattern.tile.width + pattern.joint)
  is_a_corner(pattern, times, 0)
  is_a_corner(pattern, row, times)
}

// Nobody is promised an alignment that no tile of the pattern has.
pub proof fn some_tile_is_as_near(wish: Wish, pattern: Pattern, gap: Int) {
  claim is_as_near(wish, pattern, nearest_corner(wish, pattern, gap), gap)

  match wish {
    :center(middle, axis, anchor) =>
      met_counts(pattern, axis, anchor.outer, tiles_to_center(middle, axis, anchor.outer, pattern))
    :full(side, anchor) => met_counts(
      pattern,
      if side is :east | :west { :x } else { :y },
      anchor.outer,
      tiles_to_full(side, anchor, pattern, gap),
    )
    :laid(x, y) => {
      (row, column) = laid_tile(pattern, x, y)
      is_a_corner(pattern, row, column)
    }
  }
}

spec fn nearest_corner(wish: Wish, pattern: Pattern, gap: Int) -> (Int, Int) {
  match wish {
    :center(middle, axis, anchor) =>
      corner_met(pattern, axis, anchor.outer, tiles_to_center(middle, axis, anchor.outer, pattern))
    :full(side, anchor) => corner_met(
      pattern,
      if side is :east | :west { :x } else { :y },
      anchor.outer,
      tiles_to_full(side, anchor, pattern, gap),
    )
    :laid(x, y) => {
      (row, column) = laid_tile(pattern, x, y)
      corner_of(pattern, row, column)
    }
  }
}

spec fn tiles_to_center(middle: Middle, axis: Axis, place: Rect, pattern: Pattern) -> Int {
  (start, size) = tile_met(pattern, axis, place)
  pitch = size + pattern.joint
  both_sides = if axis == :x { place.west + place.east } else { place.south + place.north }
  is_tile = middle != :joint
    and from_center(:tile, axis, place, start, size, pitch)
      == from_center(middle, axis, place, start, size, pitch)
  nearest_line(both_sides, 2 * start + size + if is_tile { 0 } else { pitch }, 2 * pitch)
}

spec fn tiles_to_full(side: Compass, anchor: Anchor, pattern: Pattern, gap: Int) -> Int {
  (start, size) = tile_met(pattern, if side is :east | :west { :x } else { :y }, anchor.outer)
  nearest_line(full_start(side, anchor, size, gap), start, size + pattern.joint)
}

spec fn laid_tile(pattern: Pattern, x: Int, y: Int) -> (Int, Int) {
  least =
    min(to_corner(pattern, 0, x, y), min(to_corner(pattern, 1, x, y), to_corner(pattern, 2, x, y)))
  rows = pattern.stagger.rows
  row = (if to_corner(pattern, 0, x, y) == least {
    0
  } else if to_corner(pattern, 1, x, y) == least {
    1
  } else {
    2
  }).floor_mod(rows)

  (along, across) = if pattern.heading == :east_west { (x, y) } else { (y, x) }
  row_pitch = pattern.tile.width + pattern.joint
  (
    row + rows * nearest_line(across, pattern.across + row * row_pitch, rows * row_pitch),
    nearest_line(along, row_start(pattern, row), pattern.tile.length + pattern.joint),
  )
}
