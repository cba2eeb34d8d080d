// How far a position of the pattern is from what an alignment wishes for, and which ones keep it.
//
// Each row of the pattern's repeat is measured by itself, along it and across it. The first measure
// depends only on the slide along the rows, and the second only on the slide across them. So the
// slides that keep an alignment are a few rectangles, which are found without trying every pair.
import ./patterns { Pattern, Stripes }
import ./plans { Alignment, Anchor, Axis, Compass, Middle, Spacing, Wish }
import ./rects { Rect }
import ./regions

// The slides of one pattern that keep the first `kept` alignments, where none keeps the next too.
// They're a region of one repeat, with the slide along as its x, and the slide across as its y.
pub data Slides { kept: Size, region: List<Rect> }

pub fn slides_keeping(alignments: [Alignment], base: Pattern, gap: Spacing) -> Slides {
  var region: List<Rect> = [one_repeat(base)]
  for kept, alignment in alignments {
    rest = regions.subtract(region, slides_breaking(alignment, base, gap))
    if rest.is_empty() { return Slides { kept, region } }

    region = rest
  }

  Slides { kept: alignments.size, region }
}

fn one_repeat(base: Pattern) -> Rect {
  Rect.sized(0, 0, base.tile.length + base.joint, base.stagger.rows * base.rows().pitch)
}

// An alignment is broken unless some row keeps it.
fn slides_breaking(alignment: Alignment, base: Pattern, gap: Spacing) -> List<Rect> {
  var breaking: List<Rect> = [one_repeat(base)]
  for row in 0..base.stagger.rows {
    breaking = regions.subtract(breaking, slides_in_row(alignment, base, row, gap))
  }

  breaking
}

// The slides at which this row of the repeat keeps the alignment.
fn slides_in_row(alignment: Alignment, base: Pattern, row: Int, gap: Spacing) -> List<Rect> {
  (wish, tolerance, all) = (alignment.wish, alignment.tolerance, one_repeat(base))
  too_far_along = List.filled_by(all.east, along => {
    off_along(wish, Pattern { ..base, along }, row, gap) > tolerance
  })

  too_far_across = List.filled_by(all.north, across => {
    distance = off_across(wish, Pattern { ..base, across }, row, gap) else return true
    distance > tolerance
  })

  holes = bars(too_far_along, all.north) + regions.transposed(bars(too_far_across, all.east))
  regions.subtract([all], holes)
}

// The region from y = 0 up to `height`, at each x that's marked.
fn bars(is_marked: [Bool], height: Int) -> List<Rect> {
  require height > 0

  var found = List<Rect>(), west = 0
  for x, marked in is_marked {
    if marked { continue }

    if west < x { found.push(Rect { west, south: 0, east: x, north: height }) }
    west = x + 1
  }

  if west < is_marked.size {
    found.push(Rect { west, south: 0, east: is_marked.size, north: height })
  }

  found
}

// In whole millimeters, rounded down.
pub fn distance_off(wish: Wish, pattern: Pattern, gap: Spacing) -> Int {
  var distances = List<Int>()
  for row in 0..pattern.stagger.rows {
    across = off_across(wish, pattern, row, gap) else continue
    distances.push(max(across, off_along(wish, pattern, row, gap)))
  }

  distances.min() else panic("every wish goes by some row")
}

fn off_along(wish: Wish, pattern: Pattern, row: Int, gap: Spacing) -> Int {
  off_stripes(wish, if pattern.heading == :east_west { :x } else { :y }, pattern.row(row), gap)
}

// It's none if the wish goes by another row of the repeat.
fn off_across(wish: Wish, pattern: Pattern, row: Int, gap: Spacing) -> Int? {
  axis: Axis = if pattern.heading == :east_west { :y } else { :x }
  (rows, count) = (pattern.rows(), pattern.stagger.rows)
  match wish {
    :center(_, _, anchor) | :full(_, anchor) => {
      (low, high) = extent(anchor, axis)
      if rows.index_at((low + high).floor_div(2)).floor_mod(count) != row { return none }

      off_stripes(wish, axis, rows, gap)
    }
    :laid(_, _) => {
      alike = Stripes { ..rows, origin: rows.start(row), pitch: count * rows.pitch }
      off_stripes(wish, axis, alike, gap)
    }
  }
}

// The stripes are those that are met by going along the axis. A wish about the other axis is 0 off.
fn off_stripes(wish: Wish, axis: Axis, stripes: Stripes, gap: Spacing) -> Int {
  match wish {
    :center(middle, on, anchor) => if on == axis {
      off_center(middle, axis, anchor, stripes)
    } else {
      0
    }
    :full(side, anchor) => if axis_of(side) == axis {
      off_full(side, anchor, stripes, gap)
    } else {
      0
    }
    :laid(x, y) => to_multiple((if axis == :x { x } else { y }) - stripes.origin, stripes.pitch)
  }
}

// This works in half millimeters, since that's where middles fall.
fn off_center(middle: Middle, axis: Axis, anchor: Anchor, stripes: Stripes) -> Int {
  (low, high) = extent(anchor, axis)
  from_tile = low + high - (2 * stripes.origin + stripes.size)
  halves = match middle {
    :tile => to_multiple(from_tile, 2 * stripes.pitch)
    :joint => to_multiple(from_tile - stripes.pitch, 2 * stripes.pitch)
    :either => to_multiple(from_tile, stripes.pitch)
  }

  halves / 2
}

fn off_full(side: Compass, anchor: Anchor, stripes: Stripes, gap: Spacing) -> Int {
  (low, high) = extent(anchor, axis_of(side))
  inward = if anchor.kind == :cabinet { side } else { side.opposite }
  face = if side is :west | :south { low } else { high }
  start = if inward is :east | :north { face + gap } else { face - gap - stripes.size }
  to_multiple(start - stripes.origin, stripes.pitch)
}

fn axis_of(side: Compass) -> Axis {
  if side is :east | :west { :x } else { :y }
}

fn extent(anchor: Anchor, axis: Axis) -> (Int, Int) {
  outer = anchor.outer
  if axis == :x { (outer.west, outer.east) } else { (outer.south, outer.north) }
}

// How far a number is from the nearest multiple of the period.
fn to_multiple(number: Int, period: Int) -> Int {
  require period > 0

  past = number.floor_mod(period)
  min(past, period - past)
}
