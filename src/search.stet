// Tries every position that keeps the alignments, a millimeter at a time, and chooses the best.
//
// A position is judged at the field's edges, since that's where all the cuts are. Those at the
// rows' ends are folded onto one repeat of the pattern, where running totals give each position in
// a few steps. Those beside the rows hardly depend on the slide along, so they get a lower bound
// for each slide across, and are only added up exactly for a position that could still win.
part proofs/search

import parallel
import ./alignments {
  Slides, are_exact, how_far_off, is_in_repeat, keeps, slide_keeps, slides_keeping,
}
import ./edges { Crossing, Edge, Perimeter, weight_met, width_met }
import ./patterns { Pattern, Stripes, division_is, row_in_repeat, row_start, tile_between }
import ./plans { Alignment, Heading, PlanError, Settings, Spacing }
import ./rects { Rect }
import ./regions { cover }

// Both parts are summed over every millimeter of edge, and weighted by how plainly it's seen.
// `trimming` only breaks ties, in favor of wide cuts that match at opposite walls.
pub data Penalty {
  slivers: i128 = 0,   // The `sliver_cost` of the piece there, if it isn't joint.
  trimming: i128 = 0,  // The square of how much thinner it is than a whole tile.
}

Penalty is Ordered

fn Penalty.plus(self, other: Penalty, times: Int = 1) -> Penalty {
  Penalty {
    slivers: @slivers + other.slivers * times,
    trimming: @trimming + other.trimming * times,
  }
}

// Adds a stretch of edge, of which `tiled` millimeters have a piece beside them.
fn Penalty.plus_stretch(self, each_mm: Penalty, length: Int, tiled: Int) -> Penalty {
  Penalty {
    slivers: @slivers + each_mm.slivers * tiled,
    trimming: @trimming + each_mm.trimming * length,
  }
}

pub data Choice { pattern: Pattern, penalty: Penalty }

// Whether this is a position of the pattern that the settings ask for.
pub spec fn is_asked_for(pattern: Pattern, settings: Settings) -> Bool {
  pattern.tile == settings.tile
    and pattern.joint == settings.joint
    and pattern.stagger == settings.stagger
    and (settings.heading is none or settings.heading == pattern.heading)
}

pub spec fn is_allowed(pattern: Pattern, settings: Settings, wanted: [Alignment]) -> Bool {
  is_asked_for(pattern, settings) and keeps(pattern, wanted, settings.gap)
}

pub spec fn is_first_clash(index: Int, settings: Settings, wanted: [Alignment]) -> Bool {
  0 <= index < wanted.size
    and (any pattern: Pattern { is_allowed(pattern, settings, wanted[..index]) })
    and (every pattern: Pattern { not is_allowed(pattern, settings, wanted[..index + 1]) })
}

// README.md's penalty for slivers, added up a millimeter of edge at a time. Joints cost nothing.
pub spec fn sliver_penalty(pattern: Pattern, perimeter: Perimeter, sliver: Int) -> Int {
  if pattern.heading == :east_west {
    at_edges(pattern, perimeter.east_west, perimeter.north_south, sliver)
  } else {
    at_edges(pattern, perimeter.north_south, perimeter.east_west, sliver)
  }
}

spec fn at_edges(pattern: Pattern, row_ends: [Edge], row_sides: [Edge], sliver: Int) -> Int {
  row_ends.sum(edge => at_row_end(pattern, edge, sliver))
    + row_sides.sum(edge => at_row_side(pattern, edge, sliver))
}

spec fn at_row_end(pattern: Pattern, edge: Edge, sliver: Int) -> Int {
  range_list(edge.strip.south, edge.strip.north).sum(y => charge_on_line(pattern, y, edge, sliver))
}

spec fn charge_on_line(pattern: Pattern, y: Int, edge: Edge, sliver: Int) -> Int {
  if not is_in_row(pattern, y) { return 0 }

  charge_in_row(pattern, row_in_repeat(pattern, y), edge, sliver)
}

spec fn charge_in_row(pattern: Pattern, row: Int, edge: Edge, sliver: Int) -> Int {
  length = pattern.tile.length
  charge(edge, row_start(pattern, row), length, length + pattern.joint, sliver)
}

spec fn at_row_side(pattern: Pattern, edge: Edge, sliver: Int) -> Int {
  width = pattern.tile.width
  charge(edge, pattern.across, width, width + pattern.joint, sliver)
    * length_beside_tile(pattern, edge)
}

// Whether a line is in a row, and not in the joint after it.
spec fn is_in_row(pattern: Pattern, y: Int) -> Bool {
  (y - pattern.across).floor_mod(pattern.tile.width + pattern.joint) < pattern.tile.width
}

// How much of an edge has a tile beside it, and not a joint, in the first row that's met from it.
spec fn length_beside_tile(pattern: Pattern, edge: Edge) -> Int {
  line = if edge.is_low_end { edge.strip.west + pattern.joint } else { edge.strip.east - 1 }
  start = row_start(pattern, row_in_repeat(pattern, line))
  length = pattern.tile.length
  tile_between(start, length, length + pattern.joint, edge.strip.south, edge.strip.north)
}

spec fn charge(edge: Edge, origin: Int, size: Int, pitch: Int, sliver: Int) -> Int {
  opaque
  if pitch <= 0 { return 0 }

  width = width_met(edge, origin, size, pitch)
  if 0 < width < sliver {
    weight_met(edge, origin, size, pitch) * (sliver * (sliver - width)).ceil_div(width)
  } else {
    0
  }
}

// A tie goes to rows that run east-west, then to those that aren't mirrored, and then to the
// smallest slide.
pub fn best_position(settings: Settings, wanted: [Alignment], perimeter: Perimeter) -> Choice {
  claim if succeeds { is_allowed(result.pattern, settings, wanted) }

  // No slide is better, however far it goes.
  claim if succeeds {
    every other: Pattern {
      if is_allowed(other, settings, wanted) {
        sliver_penalty(result.pattern, perimeter, settings.sliver)
          <= sliver_penalty(other, perimeter, settings.sliver)
      }
    }
  }

  // A line is only refused if no position keeps it with those above, though one keeps just those.
  claim if fails PlanError(error) {
    any i, alignment in wanted {
      error.line == alignment.line and is_first_clash(i, settings, wanted)
    }
  }

  options = slides_to_try(settings, wanted)
  most = options.max_by(slides => slides.kept) else panic("there's always a pattern to slide")
  proof no_position_is_missed(options, most, settings, wanted)
  if most.kept < wanted.size {
    fail PlanError {
      line: wanted[most.kept].line,
      message: "no position of the pattern keeps both this alignment and those above it",
    }
  }

  var choices = List<Choice>()
  for done, slides in options {
    invariant every choice in choices {
      is_allowed(choice.pattern, settings, wanted)
        and choice.penalty.slivers == sliver_penalty(choice.pattern, perimeter, settings.sliver)
    }

    // Each pattern that's done, and can keep every alignment, has its best slide among the choices.
    invariant every earlier in options[..done] {
      if earlier.kept == wanted.size {
        any choice in choices { is_unbeaten(choice, earlier, perimeter, settings.sliver) }
      }
    }

    if slides.kept < wanted.size { continue }

    choice = best_slide(slides, perimeter, settings.sliver)
    proof only_allowed_are_among(choice.pattern, slides, settings, wanted)
    choices.push(choice)
  }

  best = best_of(choices)
  proof best_of_options(options, choices, best, settings, wanted, perimeter)
  best
}

fn slides_to_try(settings: Settings, wanted: [Alignment]) -> List<Slides> {
  claim every slides in result {
    is_asked_for(slides.base, settings) and are_exact(slides, wanted, settings.gap)
  }

  claim every other: Pattern {
    if is_asked_for(other, settings) {
      any slides in result { is_slide_of(as_tried(other), slides.base) }
    }
  }

  match settings.heading {
    some(heading) => slides_with_heading(settings, heading, wanted)
    none => slides_with_heading(settings, :east_west, wanted)
      + slides_with_heading(settings, :north_south, wanted)
  }
}

// Only thirds differ from their mirror image. Since the headings are reflections of each other, it
// takes both to give thirds a real quarter turn.
fn slides_with_heading(settings: Settings, heading: Heading, wanted: [Alignment]) -> List<Slides> {
  claim every slides in result {
    is_asked_for(slides.base, Settings { ..settings, heading })
      and are_exact(slides, wanted, settings.gap)
  }

  claim any slides in result { not slides.base.is_mirrored }
  claim settings.stagger != :third or any slides in result { slides.base.is_mirrored }

  base = unslid(settings, heading)
  forward = slides_keeping(wanted, base, settings.gap)
  if base.stagger != :third { return [forward] }

  [forward, slides_keeping(wanted, Pattern { ..base, is_mirrored: true }, settings.gap)]
}

fn best_of(choices: [Choice]) -> Choice {
  claim choices.has(result)
  claim every choice in choices { result.penalty.slivers <= choice.penalty.slivers }

  choices.min_by(choice => choice.penalty) else panic("there's always a position to try")
}

fn best_slide(slides: Slides, perimeter: Perimeter, sliver: Spacing) -> Choice {
  proved require every along: Int, across: Int {
    if cover(slides.region, along, across) > 0 { is_in_repeat(slides.base, along, across) }
  }

  claim is_among(result.pattern, slides)
  claim result.penalty.slivers == sliver_penalty(result.pattern, perimeter, sliver)
  claim is_unbeaten(result, slides, perimeter, sliver)

  base = slides.base
  (row_ends, row_sides) = match base.heading {
    :east_west => (perimeter.east_west[..], perimeter.north_south[..])
    :north_south => (perimeter.north_south[..], perimeter.east_west[..])
  }

  repeat = base.stagger.rows * base.rows().pitch
  least_at_sides =
    List.filled_by(repeat, across => least_total(row_sides, Pattern { ..base, across }, sliver))
  choices = parallel.filled_by(base.row(0).pitch, along => {
    column = regions.column(slides.region, along)
    best_across(Pattern { ..base, along }, column, row_ends, row_sides, least_at_sides, sliver)
  })

  found = choices.filter_map(choice => choice)
  best = best_of(found)
  proof best_of_all(slides, row_ends, row_sides, sliver, choices, found, best)
  best
}

fn unslid(settings: Settings, heading: Heading) -> Pattern {
  Settings { tile, joint, stagger, .. } = settings
  Pattern { tile, joint, stagger, heading, along: 0, across: 0 }
}

// The best of these slides across, if there are any. `least_at_sides` has the `least_total` for
// every slide across, over one repeat of the pattern.
fn best_across(
  pattern: Pattern,
  slides: [Int],
  row_ends: [Edge],
  row_sides: [Edge],
  least_at_sides: [Penalty],
  sliver: Spacing,
) -> Choice? {
  proved require every across in slides { 0 <= across < repeat_of(pattern) }
  proved require least_at_sides.size == repeat_of(pattern)
  proved require every across, least in least_at_sides {
    least.slivers <= at_row_sides(slid(pattern, across), row_sides, sliver)
  }

  claim (result is none) == slides.is_empty()
  claim if result is some(best) {
    slides.has(best.pattern.across)
      and is_best_across(best, pattern, slides, row_ends, row_sides, sliver)
  }

  if slides.is_empty() { return none }

  at_ends = totals_at_ends(pattern, row_ends, sliver)
  bounds = slides.map(across => at_ends[across].plus(least_at_sides[across]))
  likeliest = slides[bounds.find_min_by(bound => bound) else panic("there's a slide")]
  var best = judged(Pattern { ..pattern, across: likeliest }, at_ends[likeliest], row_sides, sliver)
  for done, across in slides {
    invariant is_best_across(best, pattern, slides[..done], row_ends, row_sides, sliver)

    if (bounds[done], across) >= (best.penalty, best.pattern.across) { continue }

    choice = judged(Pattern { ..pattern, across }, at_ends[across], row_sides, sliver)
    if (choice.penalty, across) < (best.penalty, best.pattern.across) { best = choice }
  }

  best
}

fn judged(pattern: Pattern, at_ends: Penalty, row_sides: [Edge], sliver: Spacing) -> Choice {
  Choice { pattern, penalty: at_ends.plus(total(row_sides, pattern, sliver)) }
}

// The penalty at the rows' ends for each slide across, over one repeat of the pattern.
fn totals_at_ends(pattern: Pattern, row_ends: [Edge], sliver: Spacing) -> List<Penalty> {
  claim result.size == repeat_of(pattern)
  claim every across, penalty in result {
    penalty.slivers == at_row_ends(slid(pattern, across), row_ends, sliver)
  } by {
    all_rows(slid(pattern, across), row_ends, sliver)
  }

  rows = pattern.rows()
  repeat = pattern.stagger.rows * rows.pitch
  var penalties = List.filled(repeat, Penalty {})
  for index in 0..pattern.stagger.rows {
    // Each slide has its penalty at the ends of the rows that are done.
    invariant every across in 0..repeat {
      penalties[across].slivers == in_first_rows(slid(pattern, across), index, row_ends, sliver)
    }

    tiles = pattern.row(index)
    totals = running_totals(row_ends, tiles, sliver, repeat)
    add_row(edit penalties, totals, index * rows.pitch, rows)
    prove every across in 0..repeat {
      penalties[across].slivers == in_first_rows(slid(pattern, across), index + 1, row_ends, sliver)
    } by {
      one_more_row(slid(pattern, across), index, row_ends, tiles, sliver)
    }
  }

  penalties
}

// Adds the row that starts `offset` after each slide. Its joint only counts toward trimming.
fn add_row(edit penalties: [Penalty], totals: [Penalty], offset: Size, rows: Stripes) {
  proved require penalties.size + offset + rows.pitch <= totals.size
  claim every across, penalty in penalties {
    penalty.slivers
      == (old penalties)[across].slivers
        + totals[across + offset + rows.size].slivers
        - totals[across + offset].slivers
  }

  for across, edit penalty in penalties {
    start = across + offset
    penalty.slivers += totals[start + rows.size].slivers - totals[start].slivers
    penalty.trimming += totals[start + rows.pitch].trimming - totals[start].trimming
  }
}

// The penalty for one millimeter of an edge.
fn rate(edge: Edge, tiles: Stripes, sliver: Spacing) -> Penalty {
  claim result.slivers == charge(edge, tiles.origin, tiles.size, tiles.pitch, sliver)
  claim result.slivers >= 0

  Crossing { width, far_side } = edge.nearest_tile(tiles) else return Penalty {}
  weight = edge.sight(far_side).weight
  Penalty {
    slivers: weight * sliver_cost(width, sliver),
    trimming: weight * (tiles.size - width).pow(2),
  }
}

// A piece that's only just too thin has a real cost, so the search clears the limit where it can.
// From there the cost climbs steeply, since a hairline can't be cut at all.
fn sliver_cost(width: Int, sliver: Spacing) -> Int {
  require width > 0
  claim (result > 0) == (width < sliver) and result >= 0

  if width < sliver { (sliver * (sliver - width)).ceil_div(width) } else { 0 }
}

expect [100, 90, 50, 20, 1].map(width => sliver_cost(width, 100)) == [0, 12, 100, 400, 9900]

fn total(row_sides: [Edge], pattern: Pattern, sliver: Spacing) -> Penalty {
  claim result.slivers == at_row_sides(pattern, row_sides, sliver)

  rows = pattern.rows()
  var sum = Penalty {}
  for done, edge in row_sides {
    invariant sum.slivers == at_row_sides(pattern, row_sides[..done], sliver)

    tiled = tiled_length(edge, pattern)
    sum = sum.plus_stretch(rate(edge, rows, sliver), edge.strip.height(), tiled)
  }

  sum
}

fn tiled_length(row_side: Edge, pattern: Pattern) -> Int {
  claim result == length_beside_tile(pattern, row_side)

  strip = row_side.strip
  line = if row_side.is_low_end { strip.west + pattern.joint } else { strip.east - 1 }
  pattern.row(pattern.rows().index_at(line)).tile_length(strip.south, strip.north)
}

// No slide along the rows has a lower `total` than this.
fn least_total(row_sides: [Edge], pattern: Pattern, sliver: Spacing) -> Penalty {
  claim every along: Size {
    result.slivers <= at_row_sides(Pattern { ..pattern, along }, row_sides, sliver)
  }

  (rows, tiles) = (pattern.rows(), pattern.row(0))
  var sum = Penalty {}
  for edge in row_sides {
    tiled = tiles.least_tile_length(edge.strip.south, edge.strip.north)
    each_mm = rate(edge, rows, sliver)
    prove every along: Size {
      each_mm.slivers * tiled <= at_row_side(Pattern { ..pattern, along }, edge, sliver)
    }

    sum = sum.plus_stretch(each_mm, edge.strip.height(), tiled)
  }

  sum
}

// Supposes that every row is like `tiles`, and wraps the floor's y around at `repeat`. Item n is
// the penalty for all the lines below n. It goes round twice, so that a row can straddle the wrap.
fn running_totals(found: [Edge], tiles: Stripes, sliver: Spacing, repeat: Int) -> List<Penalty> {
  require repeat > 0
  claim result.size == 2 * repeat + 1
  claim every n, sum in result { sum.slivers == below_line(found, tiles, sliver, repeat, n) }

  steps = line_steps(found, tiles, sliver, repeat)
  var totals: List<Penalty> = [Penalty {}], sum = Penalty {}
  for lap in 0..2 {
    invariant totals.size == lap * repeat + 1 and sum == totals[totals.size - 1]
    invariant every n, each in totals {
      each.slivers == below_line(found, tiles, sliver, repeat, n)
    }

    var line = Penalty {}
    for at, step in steps {
      invariant totals.size == lap * repeat + at + 1 and sum == totals[totals.size - 1]
      invariant line.slivers == on_line(found, tiles, sliver, repeat, at - 1)

      proof next_line(found, tiles, sliver, repeat, at, totals.size - 1)
      line = line.plus(step)
      sum = sum.plus(line)
      totals.push(sum)
    }
  }

  totals
}

// How much each line's penalty differs from the line before.
fn line_steps(found: [Edge], tiles: Stripes, sliver: Spacing, repeat: Int) -> List<Penalty> {
  require repeat > 0
  claim result.size == repeat
  claim every at, step in result {
    step.slivers == step_to_line(found, tiles, sliver, repeat, at)
  }

  var steps = List.filled(repeat, Penalty {})
  for done, edge in found {
    invariant every at, step in steps {
      step.slivers == step_to_line(found[..done], tiles, sliver, repeat, at)
    }

    per_line = rate(edge, tiles, sliver)
    (first, end) = (edge.strip.south.floor_mod(repeat), edge.strip.north.floor_mod(repeat))
    wraps = edge.strip.north.floor_div(repeat) - edge.strip.south.floor_div(repeat)
    steps[0] = steps[0].plus(per_line, wraps)
    steps[first] = steps[first].plus(per_line)
    steps[end] = steps[end].plus(per_line, -1)
  }

  steps
}
