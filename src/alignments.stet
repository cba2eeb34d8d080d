// How far a position of the pattern is from what an alignment wishes for, and which ones keep it.
//
// Each row of the pattern's repeat is measured by itself, along it and across it. The first measure
// depends only on the slide along the rows, and the second only on the slide across them. So the
// slides that keep an alignment are a few rectangles, which are found without trying every pair.
part proofs/alignments, proofs/nearest_tile

import ./patterns { Pattern, Stripes, division_is, is_corner, row_in_repeat, row_start }
import ./plans { Alignment, Anchor, Axis, Compass, Middle, Spacing, Wish }
import ./rects { Rect }
import ./regions { cover }

pub spec fn keeps(pattern: Pattern, alignments: [Alignment], gap: Int) -> Bool {
  every alignment in alignments {
    how_far_off(alignment.wish, pattern, gap) <= alignment.tolerance
  }
}

// README.md's measure, in whole millimeters.
pub spec fn how_far_off(wish: Wish, pattern: Pattern, gap: Int) -> Int {
  match wish {
    :center(middle, axis, anchor) => {
      (start, size) = tile_met(pattern, axis, anchor.outer)
      from_center(middle, axis, anchor.outer, start, size, size + pattern.joint)
    }
    :full(side, anchor) => {
      (start, size) = tile_met(pattern, if side is :east | :west { :x } else { :y }, anchor.outer)
      apart(full_start(side, anchor, size, gap), start, size + pattern.joint)
    }
    :laid(x, y) => min(
      to_corner(pattern, 0, x, y),
      min(to_corner(pattern, 1, x, y), to_corner(pattern, 2, x, y)),
    )
  }
}

spec fn from_center(
  middle: Middle,
  axis: Axis,
  place: Rect,
  start: Int,
  size: Int,
  pitch: Int,
) -> Int {
  twice_middle = if axis == :x { place.west + place.east } else { place.south + place.north }
  to_tile = apart(twice_middle, start + (start + size), 2 * pitch) / 2
  to_joint = apart(twice_middle, (start + size) + (start + pitch), 2 * pitch) / 2
  match middle {
    :tile => to_tile
    :joint => to_joint
    :either => min(to_tile, to_joint)
  }
}

// Where a tile of this size starts, if it's full at that side.
spec fn full_start(side: Compass, anchor: Anchor, size: Int, gap: Int) -> Int {
  (place, is_outside) = (anchor.outer, anchor.kind == :cabinet)
  match side {
    :north => if is_outside { place.north + gap } else { place.north - gap - size }
    :east => if is_outside { place.east + gap } else { place.east - gap - size }
    :south => if is_outside { place.south - gap - size } else { place.south + gap }
    :west => if is_outside { place.west - gap - size } else { place.west + gap }
  }
}

// The start and the size of a tile, as it's met by going along the axis through a place's middle.
spec fn tile_met(pattern: Pattern, axis: Axis, place: Rect) -> (Int, Int) {
  if (axis == :x) != (pattern.heading == :east_west) { return (pattern.across, pattern.tile.width) }

  twice_middle = if axis == :x { place.south + place.north } else { place.west + place.east }
  (row_start(pattern, row_in_repeat(pattern, twice_middle.floor_div(2))), pattern.tile.length)
}

// How far a point is from the nearest south-west corner in this row, or in one that repeats it.
spec fn to_corner(pattern: Pattern, row: Int, x: Int, y: Int) -> Int {
  (along, across) = if pattern.heading == :east_west { (x, y) } else { (y, x) }
  (rows, row_pitch) = (pattern.stagger.rows, pattern.tile.width + pattern.joint)
  max(
    apart(along, row_start(pattern, row.floor_mod(rows)), pattern.tile.length + pattern.joint),
    apart(across, pattern.across + row.floor_mod(rows) * row_pitch, rows * row_pitch),
  )
}

// How far `at` is from the nearest of some lines, which are `period` apart and include `line`.
spec fn apart(at: Int, line: Int, period: Int) -> Int {
  opaque

  claim result >= 0

  if period <= 0 { return 0 }

  min((at - line).floor_mod(period), (line - at).floor_mod(period))
}

// The slides of one pattern that keep the first `kept` alignments, where none keeps the next too.
// They're a region of one repeat, with the slide along as its x, and the slide across as its y.
pub data Slides { base: Pattern, kept: Size, region: List<Rect> }

pub fn slides_keeping(alignments: [Alignment], base: Pattern, gap: Spacing) -> Slides {
  claim result.base == base and are_exact(result, alignments, gap)

  var region: List<Rect> = [one_repeat(base)]
  for kept, alignment in alignments {
    invariant not region.is_empty()
    invariant every along: Int, across: Int {
      (cover(region, along, across) > 0)
        == slide_keeps(base, along, across, alignments[..kept], gap)
    }

    rest = regions.subtract(region, slides_breaking(alignment, base, gap))
    if rest.is_empty() { return Slides { base, kept, region } }

    region = rest
  }

  Slides { base, kept: alignments.size, region }
}

fn one_repeat(base: Pattern) -> Rect {
  Rect.sized(0, 0, base.tile.length + base.joint, base.stagger.rows * base.rows().pitch)
}

// An alignment is broken unless some row keeps it.
fn slides_breaking(alignment: Alignment, base: Pattern, gap: Spacing) -> List<Rect> {
  claim every along: Int, across: Int {
    if is_in_repeat(base, along, across) {
      (cover(result, along, across) > 0)
        == (how_far_off(alignment.wish, Pattern { ..base, along, across }, gap)
          > alignment.tolerance)
    }
  } by {
    if is_in_repeat(base, along, across) {
      some_row_is_nearest(alignment.wish, Pattern { ..base, along, across }, gap)
    }
  }

  var breaking: List<Rect> = [one_repeat(base)]
  for row in 0..base.stagger.rows {
    invariant every along: Int, across: Int {
      if is_in_repeat(base, along, across) {
        (cover(breaking, along, across) == 0)
          == first_rows_keep(alignment, Pattern { ..base, along, across }, row, gap)
      }
    }

    breaking = regions.subtract(breaking, slides_in_row(alignment, base, row, gap))
  }

  breaking
}

// The slides at which this row of the repeat keeps the alignment.
fn slides_in_row(alignment: Alignment, base: Pattern, row: Int, gap: Spacing) -> List<Rect> {
  require 0 <= row < base.stagger.rows
  claim every along: Int, across: Int {
    if is_in_repeat(base, along, across) {
      (cover(result, along, across) > 0)
        == row_keeps(alignment, Pattern { ..base, along, across }, row, gap)
    }
  }

  (wish, tolerance, all) = (alignment.wish, alignment.tolerance, one_repeat(base))
  too_far_along = List.filled_by(all.east, along => {
    off_along(wish, Pattern { ..base, along }, row, gap) > tolerance
  })

  too_far_across = List.filled_by(all.north, across => {
    distance = off_across(wish, Pattern { ..base, across }, row, gap) else return true
    distance > tolerance
  })

  holes = bars(too_far_along, all.north) + regions.transposed(bars(too_far_across, all.east))
  regions.subtract([all], holes)
}

// The region from y = 0 up to `height`, at each x that's marked.
fn bars(is_marked: [Bool], height: Int) -> List<Rect> {
  require height > 0
  claim every x: Int, y: Int {
    cover(result, x, y) == Int(0 <= x < is_marked.size and is_marked[x] and 0 <= y < height)
  }

  var found = List<Rect>(), west = 0
  for x, marked in is_marked {
    invariant 0 <= west <= x and every at in west..x { is_marked[at] }
    invariant every u: Int, y: Int {
      cover(found, u, y) == Int(0 <= u < west and is_marked[u] and 0 <= y < height)
    }

    if marked { continue }

    if west < x { found.push(Rect { west, south: 0, east: x, north: height }) }
    west = x + 1
  }

  if west < is_marked.size {
    found.push(Rect { west, south: 0, east: is_marked.size, north: height })
  }

  found
}

// How a position keeps an alignment. Its wish has the nearer middle in place of `either`.
pub data Grant { wish: Wish, off: Int }

pub fn grant(wish: Wish, pattern: Pattern, gap: Spacing) -> Grant {
  off = distance_off(wish, pattern, gap)
  :center(:either, axis, anchor) = wish else return Grant { wish, off }
  Grant { wish: :center(nearer_middle(axis, anchor, pattern, gap), axis, anchor), off }
}

// In whole millimeters, rounded down.
fn distance_off(wish: Wish, pattern: Pattern, gap: Spacing) -> Int {
  claim result == how_far_off(wish, pattern, gap)

  proof some_row_is_nearest(wish, pattern, gap)
  var distances = List<Int>()
  for row in 0..pattern.stagger.rows {
    invariant every earlier in 0..row {
      if goes_by(wish, pattern, earlier) { distances.has(row_off(wish, pattern, earlier, gap)) }
    }

    invariant every distance in distances { distance >= how_far_off(wish, pattern, gap) }

    across = off_across(wish, pattern, row, gap) else continue
    distances.push(max(across, off_along(wish, pattern, row, gap)))
  }

  distances.min() else panic("every wish goes by some row")
}

// Which of the two counts for `either`.
fn nearer_middle(axis: Axis, anchor: Anchor, pattern: Pattern, gap: Spacing) -> Middle {
  to_tile = distance_off(:center(:tile, axis, anchor), pattern, gap)
  if distance_off(:center(:joint, axis, anchor), pattern, gap) < to_tile { :joint } else { :tile }
}

fn off_along(wish: Wish, pattern: Pattern, row: Int, gap: Spacing) -> Int {
  require 0 <= row < pattern.stagger.rows
  claim result == along_off(wish, pattern, row, gap)

  off_stripes(wish, if pattern.heading == :east_west { :x } else { :y }, pattern.row(row), gap)
}

// It's none if the wish goes by another row of the repeat.
fn off_across(wish: Wish, pattern: Pattern, row: Int, gap: Spacing) -> Int? {
  claim (result is not none) == goes_by(wish, pattern, row)
  claim if result is some(distance) { distance == across_off(wish, pattern, row, gap) }

  axis: Axis = if pattern.heading == :east_west { :y } else { :x }
  (rows, count) = (pattern.rows(), pattern.stagger.rows)
  match wish {
    :center(_, _, anchor) | :full(_, anchor) => {
      (low, high) = extent(anchor, axis)
      if rows.index_at((low + high).floor_div(2)).floor_mod(count) != row { return none }

      off_stripes(wish, axis, rows, gap)
    }
    :laid(_, _) => {
      alike = Stripes { ..rows, origin: rows.start(row), pitch: count * rows.pitch }
      off_stripes(wish, axis, alike, gap)
    }
  }
}

// The stripes are those that are met by going along the axis. A wish about the other axis is 0 off.
fn off_stripes(wish: Wish, axis: Axis, stripes: Stripes, gap: Spacing) -> Int {
  claim result == on_axis(wish, axis, stripes.origin, stripes.size, stripes.pitch, gap)

  match wish {
    :center(middle, on, anchor) => if on == axis {
      off_center(middle, axis, anchor, stripes)
    } else {
      0
    }
    :full(side, anchor) => if axis_of(side) == axis {
      off_full(side, anchor, stripes, gap)
    } else {
      0
    }
    :laid(x, y) => to_line(if axis == :x { x } else { y }, stripes.origin, stripes.pitch)
  }
}

// This works in half millimeters, since that's where middles fall.
fn off_center(middle: Middle, axis: Axis, anchor: Anchor, stripes: Stripes) -> Int {
  claim result
    == from_center(middle, axis, anchor.outer, stripes.origin, stripes.size, stripes.pitch)

  (low, high) = extent(anchor, axis)
  tile_middle = 2 * stripes.origin + stripes.size
  to_tile = to_line(low + high, tile_middle, 2 * stripes.pitch) / 2
  to_joint = to_line(low + high, tile_middle + stripes.pitch, 2 * stripes.pitch) / 2
  match middle {
    :tile => to_tile
    :joint => to_joint
    :either => min(to_tile, to_joint)
  }
}

fn off_full(side: Compass, anchor: Anchor, stripes: Stripes, gap: Spacing) -> Int {
  claim result == apart(full_start(side, anchor, stripes.size, gap), stripes.origin, stripes.pitch)

  (low, high) = extent(anchor, axis_of(side))
  inward = if anchor.kind == :cabinet { side } else { side.opposite }
  face = if side is :west | :south { low } else { high }
  start = if inward is :east | :north { face + gap } else { face - gap - stripes.size }
  to_line(start, stripes.origin, stripes.pitch)
}

fn axis_of(side: Compass) -> Axis {
  if side is :east | :west { :x } else { :y }
}

fn extent(anchor: Anchor, axis: Axis) -> (Int, Int) {
  outer = anchor.outer
  if axis == :x { (outer.west, outer.east) } else { (outer.south, outer.north) }
}

// The distance to the nearest of some lines, which are `period` apart and include `line`.
fn to_line(at: Int, line: Int, period: Int) -> Int {
  require period > 0
  claim result == apart(at, line, period)

  past = (at - line).floor_mod(period)
  min(past, period - past)
}
