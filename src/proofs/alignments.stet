// Why measuring each row by itself finds the slides that keep an alignment.
part of alignments

pub spec fn is_in_repeat(base: Pattern, along: Int, across: Int) -> Bool {
  0 <= along < base.tile.length + base.joint
    and 0 <= across < base.stagger.rows * (base.tile.width + base.joint)
}

pub spec fn slide_keeps(
  base: Pattern,
  along: Int,
  across: Int,
  alignments: [Alignment],
  gap: Int,
) -> Bool {
  is_in_repeat(base, along, across) and keeps(Pattern { ..base, along, across }, alignments, gap)
}

// Whether the slides are all that their type says.
pub spec fn are_exact(slides: Slides, alignments: [Alignment], gap: Int) -> Bool {
  slides.kept <= alignments.size
    and not slides.region.is_empty()
    and (every along: Int, across: Int {
      (cover(slides.region, along, across) > 0)
        == slide_keeps(slides.base, along, across, alignments[..slides.kept], gap)
    })
    and (slides.kept == alignments.size or every along: Int, across: Int {
      not slide_keeps(slides.base, along, across, alignments[..slides.kept + 1], gap)
    })
}

// The measure in parts, for one row of the repeat.

spec fn on_axis(wish: Wish, axis: Axis, start: Int, size: Int, pitch: Int, gap: Int) -> Int {
  match wish {
    :center(middle, on, anchor) => if on == axis {
      from_center(middle, axis, anchor.outer, start, size, pitch)
    } else {
      0
    }
    :full(side, anchor) => if (side is :east | :west) == (axis == :x) {
      apart(full_start(side, anchor, size, gap), start, pitch)
    } else {
      0
    }
    :laid(x, y) => apart(if axis == :x { x } else { y }, start, pitch)
  }
}

spec fn along_off(wish: Wish, pattern: Pattern, row: Int, gap: Int) -> Int {
  axis: Axis = if pattern.heading == :east_west { :x } else { :y }
  length = pattern.tile.length
  on_axis(wish, axis, row_start(pattern, row), length, length + pattern.joint, gap)
}

spec fn across_off(wish: Wish, pattern: Pattern, row: Int, gap: Int) -> Int {
  axis: Axis = if pattern.heading == :east_west { :y } else { :x }
  (width, pitch) = (pattern.tile.width, pattern.tile.width + pattern.joint)
  if wish is :laid(_, _) {
    on_axis(wish, axis, pattern.across + row * pitch, width, pattern.stagger.rows * pitch, gap)
  } else {
    on_axis(wish, axis, pattern.across, width, pitch, gap)
  }
}

spec fn goes_by(wish: Wish, pattern: Pattern, row: Int) -> Bool {
  match wish {
    :center(_, _, anchor) | :full(_, anchor) => {
      Rect { west, south, east, north } = anchor.outer
      twice_middle = if pattern.heading == :east_west { south + north } else { west + east }
      row == row_in_repeat(pattern, twice_middle.floor_div(2))
    }
    :laid(_, _) => true
  }
}

spec fn row_off(wish: Wish, pattern: Pattern, row: Int, gap: Int) -> Int {
  max(across_off(wish, pattern, row, gap), along_off(wish, pattern, row, gap))
}

spec fn row_keeps(alignment: Alignment, pattern: Pattern, row: Int, gap: Int) -> Bool {
  goes_by(alignment.wish, pattern, row)
    and row_off(alignment.wish, pattern, row, gap) <= alignment.tolerance
}

spec fn first_rows_keep(alignment: Alignment, pattern: Pattern, count: Int, gap: Int) -> Bool {
  any row in 0..count { row_keeps(alignment, pattern, row, gap) }
}

proof fn some_row_is_nearest(wish: Wish, pattern: Pattern, gap: Int) {
  claim every row in 0..pattern.stagger.rows {
    if goes_by(wish, pattern, row) {
      how_far_off(wish, pattern, gap) <= row_off(wish, pattern, row, gap)
    }
  }

  claim any row in 0..pattern.stagger.rows {
    goes_by(wish, pattern, row)
      and how_far_off(wish, pattern, gap) == row_off(wish, pattern, row, gap)
  }
}

// Why one repeat of slides is enough.

proof fn whole_periods_are_free(at: Int, line: Int, other: Int, times: Int, period: Int) {
  require period > 0, line == other + times * period
  claim apart(at, line, period) == apart(at, other, period)

  (past, short) = (at - other, other - at)
  division_is(at - line, period, past.floor_div(period) - times, past.floor_mod(period))
  division_is(line - at, period, short.floor_div(period) + times, short.floor_mod(period))
}

proof fn whole_pitches_are_no_nearer(
  wish: Wish,
  axis: Axis,
  start: Int,
  other: Int,
  times: Int,
  size: Int,
  pitch: Int,
  gap: Int,
) {
  require pitch > 0, start == other + times * pitch
  claim on_axis(wish, axis, start, size, pitch, gap) == on_axis(wish, axis, other, size, pitch, gap)

  match wish {
    :center(_, _, anchor) => {
      Rect { west, south, east, north } = anchor.outer
      at = if axis == :x { west + east } else { south + north }
      (tile, other_tile) = (start + (start + size), other + (other + size))
      whole_periods_are_free(at, tile, other_tile, times, 2 * pitch)
      whole_periods_are_free(at, tile + pitch, other_tile + pitch, times, 2 * pitch)
    }
    :full(side, anchor) =>
      whole_periods_are_free(full_start(side, anchor, size, gap), start, other, times, pitch)
    :laid(x, y) =>
      whole_periods_are_free(if axis == :x { x } else { y }, start, other, times, pitch)
  }
}

pub proof fn whole_repeats_are_no_nearer(
  wish: Wish,
  pattern: Pattern,
  other: Pattern,
  tiles: Int,
  repeats: Int,
  gap: Int,
) {
  spec (rows, pitch, row_pitch) =
    (pattern.stagger.rows, pattern.tile.length + pattern.joint, pattern.tile.width + pattern.joint)

  require other == Pattern {
    ..pattern,
    along: other.along,
    across: other.across,
    is_mirrored: other.is_mirrored,
  }

  require other.is_mirrored == pattern.is_mirrored or pattern.stagger != :third
  require pattern.along == other.along + tiles * pitch
  require pattern.across == other.across + repeats * (rows * row_pitch)

  claim how_far_off(wish, pattern, gap) == how_far_off(wish, other, gap)

  prove every y: Int { row_in_repeat(pattern, y) == row_in_repeat(other, y) } by {
    into = y - other.across
    division_is(
      y - pattern.across,
      row_pitch,
      into.floor_div(row_pitch) - repeats * rows,
      into.floor_mod(row_pitch),
    )
  }

  (along, across): (Axis, Axis) = if pattern.heading == :east_west { (:x, :y) } else { (:y, :x) }
  (length, width) = (pattern.tile.length, pattern.tile.width)
  prove every row in 0..rows {
    along_off(wish, pattern, row, gap) == along_off(wish, other, row, gap)
  } by {
    whole_pitches_are_no_nearer(
      wish,
      along,
      row_start(pattern, row),
      row_start(other, row),
      tiles,
      length,
      pitch,
      gap,
    )
  }

  prove every row in 0..rows {
    across_off(wish, pattern, row, gap) == across_off(wish, other, row, gap)
  } by {
    (start, near) = (pattern.across + row * row_pitch, other.across + row * row_pitch)
    whole_pitches_are_no_nearer(wish, across, start, near, repeats, width, rows * row_pitch, gap)
    whole_pitches_are_no_nearer(
      wish,
      across,
      pattern.across,
      other.across,
      repeats * rows,
      width,
      row_pitch,
      gap,
    )
  }

  some_row_is_nearest(wish, pattern, gap)
  some_row_is_nearest(wish, other, gap)
}
