// How far a position of the pattern is from what an alignment wishes for, and which ones keep it.
//
// Each row of the pattern's repeat is measured by itself, along it and across it. The first measure
// depends only on the slide along the rows, and the second only on the slide across them. So the
// slides that keep an alignment are a few rectangles, which are found without trying every pair.
import ./patterns { Pattern, Stripes, row_in_repeat, row_start }
import ./plans { Alignment, Anchor, Axis, Compass, Middle, Spacing, Wish }
import ./rects { Rect }
import ./regions

pub spec fn keeps(pattern: Pattern, alignments: [Alignment], gap: Int) -> Bool {
  every alignment in alignments {
    how_far_off(alignment.wish, pattern, gap) <= alignment.tolerance
  }
}

// README.md's measure, in whole millimeters.
pub spec fn how_far_off(wish: Wish, pattern: Pattern, gap: Int) -> Int {
  match wish {
    :center(middle, axis, anchor) => how_far_off_center(middle, axis, anchor.outer, pattern)
    :full(side, anchor) => how_far_off_full(side, anchor, pattern, gap)
    :laid(x, y) => min(
      to_corner(pattern, 0, x, y),
      min(to_corner(pattern, 1, x, y), to_corner(pattern, 2, x, y)),
    )
  }
}

spec fn how_far_off_center(middle: Middle, axis: Axis, place: Rect, pattern: Pattern) -> Int {
  (start, size) = tile_met(pattern, axis, place)
  twice_middle = if axis == :x { place.west + place.east } else { place.south + place.north }
  twice_pitch = 2 * (size + pattern.joint)
  to_tile = apart(twice_middle, 2 * start + size, twice_pitch) / 2
  to_joint = apart(twice_middle, 2 * (start + size) + pattern.joint, twice_pitch) / 2
  match middle {
    :tile => to_tile
    :joint => to_joint
    :either => min(to_tile, to_joint)
  }
}

spec fn how_far_off_full(side: Compass, anchor: Anchor, pattern: Pattern, gap: Int) -> Int {
  (place, is_outside) = (anchor.outer, anchor.kind == :cabinet)
  (start, size) = tile_met(pattern, if side is :east | :west { :x } else { :y }, place)
  wanted = match side {
    :north => if is_outside { place.north + gap } else { place.north - gap - size }
    :east => if is_outside { place.east + gap } else { place.east - gap - size }
    :south => if is_outside { place.south - gap - size } else { place.south + gap }
    :west => if is_outside { place.west - gap - size } else { place.west + gap }
  }

  apart(wanted, start, size + pattern.joint)
}

// The start and the size of a tile, as it's met by going along the axis through a place's middle.
spec fn tile_met(pattern: Pattern, axis: Axis, place: Rect) -> (Int, Int) {
  if (axis == :x) != (pattern.heading == :east_west) { return (pattern.across, pattern.tile.width) }

  twice_middle = if axis == :x { place.south + place.north } else { place.west + place.east }
  (row_start(pattern, row_in_repeat(pattern, twice_middle.floor_div(2))), pattern.tile.length)
}

// How far a point is from the nearest south-west corner in this row, or in one that repeats it.
spec fn to_corner(pattern: Pattern, row: Int, x: Int, y: Int) -> Int {
  (along, across) = if pattern.heading == :east_west { (x, y) } else { (y, x) }
  (rows, row_pitch) = (pattern.stagger.rows, pattern.tile.width + pattern.joint)
  max(
    apart(along, row_start(pattern, row.floor_mod(rows)), pattern.tile.length + pattern.joint),
    apart(across, pattern.across + row.floor_mod(rows) * row_pitch, rows * row_pitch),
  )
}

// How far `at` is from the nearest of some lines, which are `period` apart and include `line`.
spec fn apart(at: Int, line: Int, period: Int) -> Int {
  if period <= 0 { return 0 }

  min((at - line).floor_mod(period), (line - at).floor_mod(period))
}

// The slides of one pattern that keep the first `kept` alignments, where none keeps the next too.
// They're a region of one repeat, with the slide along as its x, and the slide across as its y.
pub data Slides { kept: Size, region: List<Rect> }

pub fn slides_keeping(alignments: [Alignment], base: Pattern, gap: Spacing) -> Slides {
  var region: List<Rect> = [one_repeat(base)]
  for kept, alignment in alignments {
    rest = regions.subtract(region, slides_breaking(alignment, base, gap))
    if rest.is_empty() { return Slides { kept, region } }

    region = rest
  }

  Slides { kept: alignments.size, region }
}

fn one_repeat(base: Pattern) -> Rect {
  Rect.sized(0, 0, base.tile.length + base.joint, base.stagger.rows * base.rows().pitch)
}

// An alignment is broken unless some row keeps it.
fn slides_breaking(alignment: Alignment, base: Pattern, gap: Spacing) -> List<Rect> {
  var breaking: List<Rect> = [one_repeat(base)]
  for row in 0..base.stagger.rows {
    breaking = regions.subtract(breaking, slides_in_row(alignment, base, row, gap))
  }

  breaking
}

// The slides at which this row of the repeat keeps the alignment.
fn slides_in_row(alignment: Alignment, base: Pattern, row: Int, gap: Spacing) -> List<Rect> {
  (wish, tolerance, all) = (alignment.wish, alignment.tolerance, one_repeat(base))
  too_far_along = List.filled_by(all.east, along => {
    off_along(wish, Pattern { ..base, along }, row, gap) > tolerance
  })

  too_far_across = List.filled_by(all.north, across => {
    distance = off_across(wish, Pattern { ..base, across }, row, gap) else return true
    distance > tolerance
  })

  holes = bars(too_far_along, all.north) + regions.transposed(bars(too_far_across, all.east))
  regions.subtract([all], holes)
}

// The region from y = 0 up to `height`, at each x that's marked.
fn bars(is_marked: [Bool], height: Int) -> List<Rect> {
  require height > 0

  var found = List<Rect>(), west = 0
  for x, marked in is_marked {
    if marked { continue }

    if west < x { found.push(Rect { west, south: 0, east: x, north: height }) }
    west = x + 1
  }

  if west < is_marked.size {
    found.push(Rect { west, south: 0, east: is_marked.size, north: height })
  }

  found
}

// In whole millimeters, rounded down.
pub fn distance_off(wish: Wish, pattern: Pattern, gap: Spacing) -> Int {
  var distances = List<Int>()
  for row in 0..pattern.stagger.rows {
    across = off_across(wish, pattern, row, gap) else continue
    distances.push(max(across, off_along(wish, pattern, row, gap)))
  }

  distances.min() else panic("every wish goes by some row")
}

// Which of the two counts for `either`.
pub fn nearer_middle(axis: Axis, anchor: Anchor, pattern: Pattern, gap: Spacing) -> Middle {
  to_tile = distance_off(:center(:tile, axis, anchor), pattern, gap)
  if distance_off(:center(:joint, axis, anchor), pattern, gap) < to_tile { :joint } else { :tile }
}

fn off_along(wish: Wish, pattern: Pattern, row: Int, gap: Spacing) -> Int {
  off_stripes(wish, if pattern.heading == :east_west { :x } else { :y }, pattern.row(row), gap)
}

// It's none if the wish goes by another row of the repeat.
fn off_across(wish: Wish, pattern: Pattern, row: Int, gap: Spacing) -> Int? {
  axis: Axis = if pattern.heading == :east_west { :y } else { :x }
  (rows, count) = (pattern.rows(), pattern.stagger.rows)
  match wish {
    :center(_, _, anchor) | :full(_, anchor) => {
      (low, high) = extent(anchor, axis)
      if rows.index_at((low + high).floor_div(2)).floor_mod(count) != row { return none }

      off_stripes(wish, axis, rows, gap)
    }
    :laid(_, _) => {
      alike = Stripes { ..rows, origin: rows.start(row), pitch: count * rows.pitch }
      off_stripes(wish, axis, alike, gap)
    }
  }
}

// The stripes are those that are met by going along the axis. A wish about the other axis is 0 off.
fn off_stripes(wish: Wish, axis: Axis, stripes: Stripes, gap: Spacing) -> Int {
  match wish {
    :center(middle, on, anchor) => if on == axis {
      off_center(middle, axis, anchor, stripes)
    } else {
      0
    }
    :full(side, anchor) => if axis_of(side) == axis {
      off_full(side, anchor, stripes, gap)
    } else {
      0
    }
    :laid(x, y) => to_multiple((if axis == :x { x } else { y }) - stripes.origin, stripes.pitch)
  }
}

// This works in half millimeters, since that's where middles fall.
fn off_center(middle: Middle, axis: Axis, anchor: Anchor, stripes: Stripes) -> Int {
  (low, high) = extent(anchor, axis)
  from_tile = low + high - (2 * stripes.origin + stripes.size)
  halves = match middle {
    :tile => to_multiple(from_tile, 2 * stripes.pitch)
    :joint => to_multiple(from_tile - stripes.pitch, 2 * stripes.pitch)
    :either => to_multiple(from_tile, stripes.pitch)
  }

  halves / 2
}

fn off_full(side: Compass, anchor: Anchor, stripes: Stripes, gap: Spacing) -> Int {
  (low, high) = extent(anchor, axis_of(side))
  inward = if anchor.kind == :cabinet { side } else { side.opposite }
  face = if side is :west | :south { low } else { high }
  start = if inward is :east | :north { face + gap } else { face - gap - stripes.size }
  to_multiple(start - stripes.origin, stripes.pitch)
}

fn axis_of(side: Compass) -> Axis {
  if side is :east | :west { :x } else { :y }
}

fn extent(anchor: Anchor, axis: Axis) -> (Int, Int) {
  outer = anchor.outer
  if axis == :x { (outer.west, outer.east) } else { (outer.south, outer.north) }
}

// How far a number is from the nearest multiple of the period.
fn to_multiple(number: Int, period: Int) -> Int {
  require period > 0

  past = number.floor_mod(period)
  min(past, period - past)
}
