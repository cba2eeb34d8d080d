// Why the search's running totals give the same penalty as adding it up a millimeter at a time, and
// why trying one repeat of the pattern is enough.
part of search

spec fn is_slide_of(pattern: Pattern, base: Pattern) -> Bool {
  pattern.tile == base.tile
    and pattern.joint == base.joint
    and pattern.stagger == base.stagger
    and pattern.heading == base.heading
    and pattern.is_mirrored == base.is_mirrored
}

spec fn slid(pattern: Pattern, across: Size) -> Pattern { Pattern { ..pattern, across } }

spec fn repeat_of(pattern: Pattern) -> Int {
  pattern.stagger.rows * (pattern.tile.width + pattern.joint)
}

// Folding the floor: line y falls on line y mod `repeat`, and again one repeat later.

spec fn charge_for(edge: Edge, tiles: Stripes, sliver: Int) -> Int {
  charge(edge, tiles.origin, tiles.size, tiles.pitch, sliver)
}

// How many times the lines from 0 up to y fall below line n.
spec fn falls_below(y: Int, repeat: Int, n: Int) -> Int {
  if repeat <= 0 { return 0 }

  rest = y.floor_mod(repeat)
  y.floor_div(repeat) * n + min(rest, n) + min(rest, max(n - repeat, 0))
}

// How many times they fall on line `at` of the first repeat.
spec fn falls_on(y: Int, repeat: Int, at: Int) -> Int {
  if repeat <= 0 or at < 0 { 0 } else { y.floor_div(repeat) + Int(at < y.floor_mod(repeat)) }
}

spec fn edge_below(edge: Edge, repeat: Int, n: Int) -> Int {
  falls_below(edge.strip.north, repeat, n) - falls_below(edge.strip.south, repeat, n)
}

spec fn edge_on(edge: Edge, repeat: Int, at: Int) -> Int {
  falls_on(edge.strip.north, repeat, at) - falls_on(edge.strip.south, repeat, at)
}

spec fn below_line(found: [Edge], tiles: Stripes, sliver: Int, repeat: Int, n: Int) -> Int {
  found.sum(edge => charge_for(edge, tiles, sliver) * edge_below(edge, repeat, n))
}

spec fn on_line(found: [Edge], tiles: Stripes, sliver: Int, repeat: Int, at: Int) -> Int {
  found.sum(edge => charge_for(edge, tiles, sliver) * edge_on(edge, repeat, at))
}

spec fn step_to_line(found: [Edge], tiles: Stripes, sliver: Int, repeat: Int, at: Int) -> Int {
  found.sum(edge => {
    charge_for(edge, tiles, sliver) * (edge_on(edge, repeat, at) - edge_on(edge, repeat, at - 1))
  })
}

proof fn next_line(found: [Edge], tiles: Stripes, sliver: Int, repeat: Int, at: Int, n: Int) {
  require 0 <= at < repeat, n == at or n == at + repeat
  claim on_line(found, tiles, sliver, repeat, at)
    == on_line(found, tiles, sliver, repeat, at - 1)
      + step_to_line(found, tiles, sliver, repeat, at)
  claim below_line(found, tiles, sliver, repeat, n + 1)
    == below_line(found, tiles, sliver, repeat, n) + on_line(found, tiles, sliver, repeat, at)

  prove every edge in found {
    edge_below(edge, repeat, n + 1) == edge_below(edge, repeat, n) + edge_on(edge, repeat, at)
  }
}

// Adding up the rows of a repeat.

spec fn at_row_ends(pattern: Pattern, row_ends: [Edge], sliver: Int) -> Int {
  row_ends.sum(edge => at_row_end(pattern, edge, sliver))
}

spec fn at_row_sides(pattern: Pattern, row_sides: [Edge], sliver: Int) -> Int {
  row_sides.sum(edge => at_row_side(pattern, edge, sliver))
}

// The penalty for an edge's lines below `north` that are in the first `count` rows of a repeat.
spec fn edge_in_first_rows(
  pattern: Pattern,
  count: Int,
  edge: Edge,
  north: Int,
  sliver: Int,
) -> Int {
  range_list(edge.strip.south, north).sum(y => {
    row = row_in_repeat(pattern, y)
    if row < count and is_in_row(pattern, y) {
      charge_in_row(pattern, row, edge, sliver)
    } else {
      0
    }
  })
}

spec fn in_first_rows(pattern: Pattern, count: Int, found: [Edge], sliver: Int) -> Int {
  found.sum(edge => edge_in_first_rows(pattern, count, edge, edge.strip.north, sliver))
}

// How many of the lines from 0 up to y are in this row of a repeat.
spec fn lines_in_row(pattern: Pattern, row: Int, y: Int) -> Int {
  pitch = pattern.tile.width + pattern.joint
  start = pattern.across + row * pitch
  falls_below(y, repeat_of(pattern), start + pattern.tile.width)
    - falls_below(y, repeat_of(pattern), start)
}

proof fn next_falls(y: Int, repeat: Int, n: Int) {
  require 0 < repeat, 0 <= n <= 2 * repeat
  claim falls_below(y + 1, repeat, n) - falls_below(y, repeat, n)
    == Int(y.floor_mod(repeat) < n) + Int(y.floor_mod(repeat) + repeat < n)
}

// A line's row depends only on how far it is into the repeat.
proof fn row_by_offset(pattern: Pattern, y: Int, repeats: Int, offset: Int) {
  require y - pattern.across == repeats * repeat_of(pattern) + offset
  require 0 <= offset < repeat_of(pattern)
  claim row_in_repeat(pattern, y) == offset.floor_div(pattern.tile.width + pattern.joint)
  claim is_in_row(pattern, y)
    == (offset.floor_mod(pattern.tile.width + pattern.joint) < pattern.tile.width)

  (rows, pitch) = (pattern.stagger.rows, pattern.tile.width + pattern.joint)
  row = offset.floor_div(pitch)
  division_is(y - pattern.across, pitch, repeats * rows + row, offset.floor_mod(pitch))
}

proof fn next_in_row(pattern: Pattern, row: Int, y: Int) {
  require 0 <= pattern.across < repeat_of(pattern), 0 <= row < pattern.stagger.rows
  claim lines_in_row(pattern, row, y + 1)
    == lines_in_row(pattern, row, y)
      + Int(row_in_repeat(pattern, y) == row and is_in_row(pattern, y))

  (repeat, pitch) = (repeat_of(pattern), pattern.tile.width + pattern.joint)
  start = pattern.across + row * pitch
  next_falls(y, repeat, start)
  next_falls(y, repeat, start + pattern.tile.width)
  wraps = Int(y.floor_mod(repeat) < pattern.across)
  offset = y.floor_mod(repeat) - pattern.across + if wraps == 1 { repeat } else { 0 }
  row_by_offset(pattern, y, y.floor_div(repeat) - wraps, offset)
}

proof fn one_more_row_of_edge(pattern: Pattern, row: Int, edge: Edge, north: Int, sliver: Int) {
  require 0 <= pattern.across < repeat_of(pattern), 0 <= row < pattern.stagger.rows
  require edge.strip.south <= north
  decreases north - edge.strip.south
  claim edge_in_first_rows(pattern, row + 1, edge, north, sliver)
    == edge_in_first_rows(pattern, row, edge, north, sliver)
      + charge_in_row(pattern, row, edge, sliver) * (
        lines_in_row(pattern, row, north) - lines_in_row(pattern, row, edge.strip.south)
      )

  if edge.strip.south < north {
    one_more_row_of_edge(pattern, row, edge, north - 1, sliver)
    next_in_row(pattern, row, north - 1)
  }
}

proof fn one_more_row(pattern: Pattern, row: Int, found: [Edge], tiles: Stripes, sliver: Int) {
  require 0 <= pattern.across < repeat_of(pattern), 0 <= row < pattern.stagger.rows
  require tiles.origin == row_start(pattern, row)
  require tiles.size == pattern.tile.length, tiles.pitch == tiles.size + pattern.joint

  spec pitch = pattern.tile.width + pattern.joint
  spec start = pattern.across + row * pitch
  claim in_first_rows(pattern, row + 1, found, sliver)
    == in_first_rows(pattern, row, found, sliver)
      + below_line(found, tiles, sliver, repeat_of(pattern), start + pattern.tile.width)
      - below_line(found, tiles, sliver, repeat_of(pattern), start)

  if found.last() is some(edge) {
    one_more_row(pattern, row, found[..found.size - 1], tiles, sliver)
    one_more_row_of_edge(pattern, row, edge, edge.strip.north, sliver)
  }
}

proof fn all_rows(pattern: Pattern, found: [Edge], sliver: Int) {
  claim in_first_rows(pattern, 0, found, sliver) == 0
  claim in_first_rows(pattern, pattern.stagger.rows, found, sliver)
    == at_row_ends(pattern, found, sliver)

  prove every edge in found {
    edge_in_first_rows(pattern, 0, edge, edge.strip.north, sliver) == 0
  }
}

// Choosing among the slides.

// Whether the choice is a slide across, with its true penalty, that none of these slides beats.
spec fn is_best_across(
  choice: Choice,
  pattern: Pattern,
  slides: [Int],
  row_ends: [Edge],
  row_sides: [Edge],
  sliver: Int,
) -> Bool {
  is_slide_of(choice.pattern, pattern)
    and choice.pattern.along == pattern.along
    and choice.penalty.slivers == at_edges(choice.pattern, row_ends, row_sides, sliver)
    and every across in slides {
      choice.penalty.slivers <= at_edges(Pattern { ..pattern, across }, row_ends, row_sides, sliver)
    }
}

// The same position, reached by a slide of less than one repeat each way.
spec fn nearest(pattern: Pattern) -> Pattern {
  Pattern {
    ..pattern,
    along: pattern.along.floor_mod(pattern.tile.length + pattern.joint),
    across: pattern.across.floor_mod(repeat_of(pattern)),
  }
}

proof fn whole_pitches_are_free(
  edge: Edge,
  origin: Int,
  other: Int,
  times: Int,
  size: Int,
  pitch: Int,
  sliver: Int,
) {
  require pitch > 0, origin == other + times * pitch
  claim charge(edge, origin, size, pitch, sliver) == charge(edge, other, size, pitch, sliver)

  (west, east) = (edge.strip.west - other, other + size - edge.strip.east)
  division_is(edge.strip.west - origin, pitch, west.floor_div(pitch) - times, west.floor_mod(pitch))
  division_is(
    origin + size - edge.strip.east,
    pitch,
    east.floor_div(pitch) + times,
    east.floor_mod(pitch),
  )
}

proof fn nearest_has_same_rows(pattern: Pattern, y: Int) {
  claim row_in_repeat(pattern, y) == row_in_repeat(nearest(pattern), y)
  claim is_in_row(pattern, y) == is_in_row(nearest(pattern), y)

  (repeat, into) = (repeat_of(pattern), y - nearest(pattern).across)
  row_by_offset(nearest(pattern), y, into.floor_div(repeat), into.floor_mod(repeat))
  row_by_offset(
    pattern,
    y,
    into.floor_div(repeat) - pattern.across.floor_div(repeat),
    into.floor_mod(repeat),
  )
}

proof fn nearest_has_same_joints(pattern: Pattern, edge: Edge) {
  claim length_beside_tile(pattern, edge) == length_beside_tile(nearest(pattern), edge)

  line = if edge.is_low_end { edge.strip.west + pattern.joint } else { edge.strip.east - 1 }
  nearest_has_same_rows(pattern, line)
  (row, pitch) = (row_in_repeat(pattern, line), pattern.tile.length + pattern.joint)
  (start, near_start) = (row_start(pattern, row), row_start(nearest(pattern), row))
  prove every at in range_list(edge.strip.south, edge.strip.north) {
    (at - start).floor_mod(pitch) == (at - near_start).floor_mod(pitch)
  } by {
    tiles = (at - near_start).floor_div(pitch) - pattern.along.floor_div(pitch)
    division_is(at - start, pitch, tiles, (at - near_start).floor_mod(pitch))
  }
}

proof fn nearest_costs_the_same(
  pattern: Pattern,
  row_ends: [Edge],
  row_sides: [Edge],
  sliver: Int,
) {
  claim at_edges(pattern, row_ends, row_sides, sliver)
    == at_edges(nearest(pattern), row_ends, row_sides, sliver)

  (near, tile) = (nearest(pattern), pattern.tile)
  (pitch, row_pitch) = (tile.length + pattern.joint, tile.width + pattern.joint)
  prove every edge in row_sides {
    at_row_side(pattern, edge, sliver) == at_row_side(near, edge, sliver)
  } by {
    nearest_has_same_joints(pattern, edge)
    rows = pattern.across.floor_div(repeat_of(pattern)) * pattern.stagger.rows
    whole_pitches_are_free(edge, pattern.across, near.across, rows, tile.width, row_pitch, sliver)
  }

  prove every edge in row_ends {
    at_row_end(pattern, edge, sliver) == at_row_end(near, edge, sliver)
  } by {
    prove every y in range_list(edge.strip.south, edge.strip.north) {
      charge_on_line(pattern, y, edge, sliver) == charge_on_line(near, y, edge, sliver)
    } by {
      nearest_has_same_rows(pattern, y)
      row = row_in_repeat(pattern, y)
      whole_pitches_are_free(
        edge,
        row_start(pattern, row),
        row_start(near, row),
        pattern.along.floor_div(pitch),
        tile.length,
        pitch,
        sliver,
      )
    }
  }
}

proof fn mirror_costs_the_same(pattern: Pattern, row_ends: [Edge], row_sides: [Edge], sliver: Int) {
  require pattern.stagger != :third

  spec forward = Pattern { ..pattern, is_mirrored: false }
  claim at_edges(pattern, row_ends, row_sides, sliver)
    == at_edges(forward, row_ends, row_sides, sliver)

  prove every edge in row_ends {
    at_row_end(pattern, edge, sliver) == at_row_end(forward, edge, sliver)
  } by {
    prove every y in range_list(edge.strip.south, edge.strip.north) {
      charge_on_line(pattern, y, edge, sliver) == charge_on_line(forward, y, edge, sliver)
    }
  }
}

spec fn is_among(pattern: Pattern, slides: Slides) -> Bool {
  is_slide_of(pattern, slides.base) and cover(slides.region, pattern.along, pattern.across) > 0
}

spec fn is_unbeaten(choice: Choice, slides: Slides, perimeter: Perimeter, sliver: Int) -> Bool {
  every other: Pattern {
    if is_among(other, slides) {
      choice.penalty.slivers <= sliver_penalty(other, perimeter, sliver)
    }
  }
}

// Whether the choice is the best at this slide along the rows, or is none if there's no position.
spec fn is_best_along(
  choice: Choice?,
  along: Int,
  slides: Slides,
  row_ends: [Edge],
  row_sides: [Edge],
  sliver: Int,
) -> Bool {
  (if choice is some(best) {
    is_among(best.pattern, slides)
      and best.penalty.slivers == at_edges(best.pattern, row_ends, row_sides, sliver)
  })
    and every other: Pattern {
      if is_among(other, slides) and other.along == along {
        choice is some(best)
          and best.penalty.slivers <= at_edges(other, row_ends, row_sides, sliver)
      }
    }
}

proof fn best_of_all(
  slides: Slides,
  row_ends: [Edge],
  row_sides: [Edge],
  sliver: Int,
  choices: [Choice?],
  found: [Choice],
  best: Choice,
) {
  require every along: Int, across: Int {
    if cover(slides.region, along, across) > 0 { 0 <= along < choices.size }
  }

  require every along, choice in choices {
    is_best_along(choice, along, slides, row_ends, row_sides, sliver)
  }

  require found == choices.filter_map(choice => choice)
  require found.has(best), every choice in found { best.penalty.slivers <= choice.penalty.slivers }
  claim is_among(best.pattern, slides)
  claim best.penalty.slivers == at_edges(best.pattern, row_ends, row_sides, sliver)
  claim every other: Pattern {
    if is_among(other, slides) {
      best.penalty.slivers <= at_edges(other, row_ends, row_sides, sliver)
    }
  } by {
    if is_among(other, slides) {
      prove choices[other.along] is some(choice) and found.has(choice)
    }
  }
}

proof fn only_allowed_are_among(
  pattern: Pattern,
  slides: Slides,
  settings: Settings,
  wanted: [Alignment],
) {
  require is_asked_for(slides.base, settings),
    are_exact(slides, wanted, settings.gap),
    slides.kept == wanted.size
  claim if is_among(pattern, slides) { is_allowed(pattern, settings, wanted) }
}

// The same position as the search meets it: in the first repeat, and only mirrored if that matters.
spec fn as_tried(pattern: Pattern) -> Pattern {
  Pattern { ..nearest(pattern), is_mirrored: pattern.is_mirrored and pattern.stagger == :third }
}

proof fn tried_costs_the_same(pattern: Pattern, perimeter: Perimeter, sliver: Int) {
  claim sliver_penalty(pattern, perimeter, sliver)
    == sliver_penalty(as_tried(pattern), perimeter, sliver)

  // The edges swap roles with the heading, so each lemma is used both ways round.
  nearest_costs_the_same(pattern, perimeter.east_west, perimeter.north_south, sliver)
  nearest_costs_the_same(pattern, perimeter.north_south, perimeter.east_west, sliver)
  if pattern.stagger != :third {
    mirror_costs_the_same(nearest(pattern), perimeter.east_west, perimeter.north_south, sliver)
    mirror_costs_the_same(nearest(pattern), perimeter.north_south, perimeter.east_west, sliver)
  }
}

proof fn tried_keeps_the_same(pattern: Pattern, wanted: [Alignment], gap: Int) {
  claim keeps(pattern, wanted, gap) == keeps(as_tried(pattern), wanted, gap)

  prove every alignment in wanted {
    how_far_off(alignment.wish, pattern, gap) == how_far_off(alignment.wish, as_tried(pattern), gap)
  } by {
    tiles = pattern.along.floor_div(pattern.tile.length + pattern.joint)
    repeats = pattern.across.floor_div(repeat_of(pattern))
    alignments.whole_repeats_are_no_nearer(
      alignment.wish,
      pattern,
      as_tried(pattern),
      tiles,
      repeats,
      gap,
    )
  }
}

// `most` keeps as many alignments as any position does.
proof fn no_position_is_missed(
  options: [Slides],
  most: Slides,
  settings: Settings,
  wanted: [Alignment],
) {
  require options.has(most)
  require every slides in options {
    is_asked_for(slides.base, settings)
      and are_exact(slides, wanted, settings.gap)
      and slides.kept <= most.kept
  }

  require every other: Pattern {
    if is_asked_for(other, settings) {
      any slides in options { is_slide_of(as_tried(other), slides.base) }
    }
  }

  claim if most.kept < wanted.size { is_first_clash(most.kept, settings, wanted) }
  claim every other: Pattern {
    if is_allowed(other, settings, wanted) {
      any slides in options {
        slides.kept == wanted.size and is_among(as_tried(other), slides)
      }
    }
  } by {
    if is_allowed(other, settings, wanted) {
      is_found(other, options, wanted, wanted.size, settings.gap)
    }
  }

  if most.kept < wanted.size {
    corner = most.region[0]
    prove cover(most.region, corner.west, corner.south) > 0
    prove is_allowed(
      Pattern { ..most.base, along: corner.west, across: corner.south },
      settings,
      wanted[..most.kept],
    )
    prove every other: Pattern { not is_allowed(other, settings, wanted[..most.kept + 1]) } by {
      if is_allowed(other, settings, wanted[..most.kept + 1]) {
        is_found(other, options, wanted, most.kept + 1, settings.gap)
      }
    }
  }
}

// A position that keeps the first `count` alignments is among slides that keep as many.
proof fn is_found(pattern: Pattern, options: [Slides], wanted: [Alignment], count: Int, gap: Int) {
  require 0 <= count <= wanted.size, keeps(pattern, wanted[..count], gap)
  require every slides in options { are_exact(slides, wanted, gap) }
  claim every slides in options {
    if is_slide_of(as_tried(pattern), slides.base) {
      slides.kept > count or (slides.kept == count and is_among(as_tried(pattern), slides))
    }
  } by {
    tried_keeps_the_same(pattern, wanted[..count], gap)
  }
}

proof fn best_of_options(
  options: [Slides],
  choices: [Choice],
  best: Choice,
  settings: Settings,
  wanted: [Alignment],
  perimeter: Perimeter,
) {
  require every other: Pattern {
    if is_allowed(other, settings, wanted) {
      any slides in options {
        slides.kept == wanted.size and is_among(as_tried(other), slides)
      }
    }
  }

  require every slides in options {
    if slides.kept == wanted.size {
      any choice in choices { is_unbeaten(choice, slides, perimeter, settings.sliver) }
    }
  }

  require every choice in choices { best.penalty.slivers <= choice.penalty.slivers }
  claim every other: Pattern {
    if is_allowed(other, settings, wanted) {
      best.penalty.slivers <= sliver_penalty(other, perimeter, settings.sliver)
    }
  } by {
    tried_costs_the_same(other, perimeter, settings.sliver)
  }
}
