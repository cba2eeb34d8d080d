// Tries every position of the pattern, a millimeter at a time, and keeps the best.
//
// A position is judged at the field's edges, since that's where all the cuts are. Edges that run
// beside the rows only depend on how far the pattern is slid across. Those at the rows' ends are
// folded onto one repeat of the pattern, where running totals give each position in a few steps.
part proofs/search

import parallel
import ./edges { Edge, width_met }
import ./patterns { Pattern, Stripes, row_in_repeat, row_start, tile_between }
import ./plans { Heading, Settings, Spacing }

// Both parts are summed over every millimeter of edge, and weighted by how plainly it's seen.
// `trimming` only breaks ties, in favor of wide cuts that match at opposite walls.
pub data Penalty {
  slivers: i128 = 0,   // The `sliver_cost` of the piece at that edge.
  trimming: i128 = 0,  // The square of how much thinner it is than a whole tile.
}

Penalty is Ordered

fn Penalty.plus(self, other: Penalty, times: Int = 1) -> Penalty {
  Penalty {
    slivers: @slivers + other.slivers * times,
    trimming: @trimming + other.trimming * times,
  }
}

pub data Choice { pattern: Pattern, penalty: Penalty }

// The edges that are met by going each way.
pub data Outline { east_west: List<Edge>, north_south: List<Edge> }

// Whether this is a position of the pattern that the settings ask for.
pub spec fn is_asked_for(pattern: Pattern, settings: Settings) -> Bool {
  pattern.tile == settings.tile
    and pattern.joint == settings.joint
    and pattern.stagger == settings.stagger
    and (settings.heading is none or settings.heading == pattern.heading)
}

// README.md's penalty for slivers, added up a millimeter of edge at a time. Joints cost nothing.
pub spec fn sliver_penalty(pattern: Pattern, outline: Outline, sliver: Int) -> Int {
  if pattern.heading == :east_west {
    at_edges(pattern, outline.east_west, outline.north_south, sliver)
  } else {
    at_edges(pattern, outline.north_south, outline.east_west, sliver)
  }
}

spec fn at_edges(pattern: Pattern, row_ends: [Edge], row_sides: [Edge], sliver: Int) -> Int {
  row_ends.sum(edge => at_row_end(pattern, edge, sliver))
    + row_sides.sum(edge => at_row_side(pattern, edge, sliver))
}

spec fn at_row_end(pattern: Pattern, edge: Edge, sliver: Int) -> Int {
  range_list(edge.strip.south, edge.strip.north).sum(y => {
    if is_in_row(pattern, y) {
      charge_in_row(pattern, row_in_repeat(pattern, y), edge, sliver)
    } else {
      0
    }
  })
}

spec fn charge_in_row(pattern: Pattern, row: Int, edge: Edge, sliver: Int) -> Int {
  length = pattern.tile.length
  charge(edge, row_start(pattern, row), length, length + pattern.joint, sliver)
}

spec fn at_row_side(pattern: Pattern, edge: Edge, sliver: Int) -> Int {
  width = pattern.tile.width
  charge(edge, pattern.across, width, width + pattern.joint, sliver)
    * length_beside_tile(pattern, edge)
}

// Whether a line is in a row, and not in the joint after it.
spec fn is_in_row(pattern: Pattern, y: Int) -> Bool {
  (y - pattern.across).floor_mod(pattern.tile.width + pattern.joint) < pattern.tile.width
}

// How much of an edge has a tile beside it, and not a joint, in the first row that's met from it.
spec fn length_beside_tile(pattern: Pattern, edge: Edge) -> Int {
  line = if edge.is_west { edge.strip.west + pattern.joint } else { edge.strip.east - 1 }
  start = row_start(pattern, row_in_repeat(pattern, line))
  length = pattern.tile.length
  tile_between(start, length, length + pattern.joint, edge.strip.south, edge.strip.north)
}

spec fn charge(edge: Edge, origin: Int, size: Int, pitch: Int, sliver: Int) -> Int {
  opaque
  if pitch <= 0 { return 0 }

  width = width_met(edge, origin, size, pitch)
  if 0 < width < sliver {
    edge.sight.weight * (sliver * (sliver - width)).ceil_div(width)
  } else {
    0
  }
}

// A tie goes to rows that run east-west, and then to the smallest slide.
pub fn best_position(settings: Settings, outline: Outline) -> Choice {
  claim is_asked_for(result.pattern, settings)

  // No slide is better, however far it goes.
  claim every other: Pattern {
    if is_asked_for(other, settings) {
      sliver_penalty(result.pattern, outline, settings.sliver)
        <= sliver_penalty(other, outline, settings.sliver)
    }
  }

  if settings.heading is some(heading) { return best_slide(settings, heading, outline) }

  best_of([best_slide(settings, :east_west, outline), best_slide(settings, :north_south, outline)])
}

fn best_of(choices: [Choice]) -> Choice {
  claim choices.has(result)
  claim every choice in choices { result.penalty.slivers <= choice.penalty.slivers }

  choices.min_by(choice => choice.penalty) else panic("there's always a position to try")
}

fn best_slide(settings: Settings, heading: Heading, outline: Outline) -> Choice {
  claim is_slide_of(result.pattern, unslid(settings, heading))
  claim result.penalty.slivers == sliver_penalty(result.pattern, outline, settings.sliver)
  claim every other: Pattern {
    if is_slide_of(other, unslid(settings, heading)) {
      result.penalty.slivers <= sliver_penalty(other, outline, settings.sliver)
    }
  }

  (base, sliver) = (unslid(settings, heading), settings.sliver)
  (row_ends, row_sides) = match heading {
    :east_west => (outline.east_west[..], outline.north_south[..])
    :north_south => (outline.north_south[..], outline.east_west[..])
  }

  repeat = base.stagger.rows * base.rows().pitch
  at_sides = List.filled_by(repeat, across => total(row_sides, Pattern { ..base, across }, sliver))
  choices = parallel.filled_by(base.row(0).pitch, along => {
    best_across(Pattern { ..base, along }, row_ends, at_sides, sliver)
  })

  best = best_of(choices)
  proof best_of_all(base, row_ends, row_sides, sliver, at_sides, choices, best)
  best
}

fn unslid(settings: Settings, heading: Heading) -> Pattern {
  Settings { tile, joint, stagger, .. } = settings
  Pattern { tile, joint, stagger, heading, along: 0, across: 0 }
}

// `at_sides` has the penalty beside the rows for each slide across, over one repeat of the pattern.
fn best_across(pattern: Pattern, row_ends: [Edge], at_sides: [Penalty], sliver: Spacing) -> Choice {
  proved require at_sides.size == repeat_of(pattern)
  claim is_best_across(result, pattern, row_ends, at_sides, sliver)

  row_pitch = pattern.rows().pitch
  var penalties = copy at_sides
  for index in 0..pattern.stagger.rows {
    invariant penalties.size == at_sides.size

    // Each slide has its penalty beside the rows, and at the ends of the rows that are done.
    invariant every across in 0..at_sides.size {
      penalties[across].slivers
        == at_sides[across].slivers + in_first_rows(slid(pattern, across), index, row_ends, sliver)
    }

    tiles = pattern.row(index)
    totals = running_totals(row_ends, tiles, sliver, at_sides.size)
    add_row(edit penalties, totals, index * row_pitch, row_pitch)
    prove every across in 0..at_sides.size {
      penalties[across].slivers
        == at_sides[across].slivers
          + in_first_rows(slid(pattern, across), index + 1, row_ends, sliver)
    } by {
      one_more_row(slid(pattern, across), index, row_ends, tiles, sliver)
    }
  }

  prove every across in 0..at_sides.size {
    penalties[across].slivers
      == at_sides[across].slivers + at_row_ends(slid(pattern, across), row_ends, sliver)
  } by {
    all_rows(slid(pattern, across), row_ends, sliver)
  }

  across = penalties.find_min_by(penalty => penalty) else panic("a repeat is never empty")
  Choice { pattern: Pattern { ..pattern, across }, penalty: penalties[across] }
}

// Adds the row that starts `offset` after each slide. A row's joint is counted with the row.
fn add_row(edit penalties: [Penalty], totals: [Penalty], offset: Size, row_pitch: Size) {
  proved require penalties.size + offset + row_pitch <= totals.size
  claim every across, penalty in penalties {
    penalty.slivers
      == (old penalties)[across].slivers
        + totals[across + offset + row_pitch].slivers
        - totals[across + offset].slivers
  }

  for across, edit penalty in penalties {
    start = across + offset
    penalty = penalty.plus(totals[start + row_pitch]).plus(totals[start], -1)
  }
}

// The penalty for one millimeter of an edge.
fn rate(edge: Edge, tiles: Stripes, sliver: Spacing) -> Penalty {
  claim result.slivers == charge(edge, tiles.origin, tiles.size, tiles.pitch, sliver)

  width = edge.tile_width(tiles) else return Penalty {}
  weight = edge.sight.weight
  Penalty {
    slivers: weight * sliver_cost(width, sliver),
    trimming: weight * (tiles.size - width).pow(2),
  }
}

// A piece that's only just too thin has a real cost, so the search clears the limit where it can.
// From there the cost climbs steeply, since a hairline can't be cut at all.
fn sliver_cost(width: Int, sliver: Spacing) -> Int {
  require width > 0
  claim (result > 0) == (width < sliver) and result >= 0

  if width < sliver { (sliver * (sliver - width)).ceil_div(width) } else { 0 }
}

expect [100, 90, 50, 20, 1].map(width => sliver_cost(width, 100)) == [0, 12, 100, 400, 9900]

fn total(row_sides: [Edge], pattern: Pattern, sliver: Spacing) -> Penalty {
  claim result.slivers == row_sides.sum(edge => at_row_side(pattern, edge, sliver))

  rows = pattern.rows()
  var sum = Penalty {}
  for edge in row_sides {
    sum = sum.plus(rate(edge, rows, sliver), edge.strip.height())
  }

  sum
}

// Supposes that every row is like `tiles`, and wraps the floor's y around at `repeat`. Item n is
// the penalty for all the lines below n. It goes round twice, so that a row can straddle the wrap.
fn running_totals(found: [Edge], tiles: Stripes, sliver: Spacing, repeat: Int) -> List<Penalty> {
  require repeat > 0
  claim result.size == 2 * repeat + 1
  claim every n, sum in result { sum.slivers == below_line(found, tiles, sliver, repeat, n) }

  steps = line_steps(found, tiles, sliver, repeat)
  var totals: List<Penalty> = [Penalty {}], sum = Penalty {}
  for lap in 0..2 {
    invariant totals.size == lap * repeat + 1 and sum == totals[totals.size - 1]
    invariant every n, each in totals {
      each.slivers == below_line(found, tiles, sliver, repeat, n)
    }

    var line = Penalty {}
    for at, step in steps {
      invariant totals.size == lap * repeat + at + 1 and sum == totals[totals.size - 1]
      invariant line.slivers == on_line(found, tiles, sliver, repeat, at - 1)

      proof next_line(found, tiles, sliver, repeat, at, totals.size - 1)
      line = line.plus(step)
      sum = sum.plus(line)
      totals.push(sum)
    }
  }

  totals
}

// How much each line's penalty differs from the line before.
fn line_steps(found: [Edge], tiles: Stripes, sliver: Spacing, repeat: Int) -> List<Penalty> {
  require repeat > 0
  claim result.size == repeat
  claim every at, step in result {
    step.slivers == step_to_line(found, tiles, sliver, repeat, at)
  }

  var steps = List.filled(repeat, Penalty {})
  for done, edge in found {
    invariant every at, step in steps {
      step.slivers == step_to_line(found[..done], tiles, sliver, repeat, at)
    }

    per_line = rate(edge, tiles, sliver)
    (first, end) = (edge.strip.south.floor_mod(repeat), edge.strip.north.floor_mod(repeat))
    wraps = edge.strip.north.floor_div(repeat) - edge.strip.south.floor_div(repeat)
    steps[0] = steps[0].plus(per_line, wraps)
    steps[first] = steps[first].plus(per_line)
    steps[end] = steps[end].plus(per_line, -1)
  }

  steps
}
