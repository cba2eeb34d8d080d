// Tries every position of the pattern, a millimeter at a time, and keeps the best.
//
// A position is judged at the field's edges, since that's where all the cuts are. Edges that run
// beside the rows only depend on how far the pattern is slid across. Those at the rows' ends are
// folded onto one repeat of the pattern, where running totals give each position in a few steps.
import parallel
import ./edges { Edge }
import ./patterns { Pattern, Stripes }
import ./plans { Heading, Settings, Spacing }

// Both parts are summed over every millimeter of edge, and weighted by how plainly it's seen.
// `trimming` only breaks ties, in favor of wide cuts that match at opposite walls.
pub data Penalty {
  slivers: i128 = 0,   // The `sliver_cost` of the piece at that edge.
  trimming: i128 = 0,  // The square of how much thinner it is than a whole tile.
}

Penalty is Ordered

fn Penalty.plus(self, other: Penalty, times: Int = 1) -> Penalty {
  Penalty {
    slivers: @slivers + other.slivers * times,
    trimming: @trimming + other.trimming * times,
  }
}

pub data Choice { pattern: Pattern, penalty: Penalty }

// The edges that are met by going each way.
pub data Outline { east_west: List<Edge>, north_south: List<Edge> }

// Whether this is a position of the pattern that the settings ask for.
pub spec fn is_asked_for(pattern: Pattern, settings: Settings) -> Bool {
  pattern.tile == settings.tile
    and pattern.joint == settings.joint
    and pattern.stagger == settings.stagger
    and (settings.heading is none or settings.heading == pattern.heading)
}

// A tie goes to rows that run east-west, and then to the smallest slide.
pub fn best_position(settings: Settings, outline: Outline) -> Choice {
  claim is_asked_for(result.pattern, settings)

  headings = Heading.all.filter(heading => (settings.heading else heading) == heading)
  best_of(headings.map(heading => match heading {
    :east_west => best_slide(settings, heading, outline.east_west, outline.north_south)
    :north_south => best_slide(settings, heading, outline.north_south, outline.east_west)
  }))
}

fn best_of(choices: [Choice]) -> Choice {
  claim choices.has(result)

  choices.min_by(choice => choice.penalty) else panic("there's always a position to try")
}

fn best_slide(settings: Settings, heading: Heading, row_ends: [Edge], row_sides: [Edge]) -> Choice {
  claim result.pattern.heading == heading
    and result.pattern.tile == settings.tile
    and result.pattern.joint == settings.joint
    and result.pattern.stagger == settings.stagger

  Settings { tile, joint, stagger, sliver, .. } = settings
  base = Pattern { tile, joint, stagger, heading, along: 0, across: 0 }
  row_pitch = base.rows().pitch
  repeat = stagger.rows * row_pitch
  at_sides =
    List.filled_by(repeat, across => total(row_sides, Pattern { ..base, across }.rows(), sliver))

  best_of(parallel.filled_by(base.row(0).pitch, along => {
    pattern = Pattern { ..base, along }
    var penalties = copy at_sides
    for index in 0..stagger.rows {
      totals = running_totals(row_ends, pattern.row(index), sliver, repeat)
      for across, edit penalty in penalties {
        // A row's joint is counted with the row.
        start = across + index * row_pitch
        penalty = penalty.plus(totals[start + row_pitch]).plus(totals[start], -1)
      }
    }

    across = penalties.find_min_by(penalty => penalty) else panic("a repeat is never empty")
    Choice { pattern: Pattern { ..pattern, across }, penalty: penalties[across] }
  }))
}

// The penalty for one millimeter of an edge.
fn rate(edge: Edge, tiles: Stripes, sliver: Spacing) -> Penalty {
  width = edge.tile_width(tiles) else return Penalty {}
  weight = edge.sight.weight
  Penalty {
    slivers: weight * sliver_cost(width, sliver),
    trimming: weight * (tiles.size - width).pow(2),
  }
}

// A piece that's only just too thin has a real cost, so the search clears the limit where it can.
// From there the cost climbs steeply, since a hairline can't be cut at all.
fn sliver_cost(width: Int, sliver: Spacing) -> Int {
  require width > 0
  claim (result > 0) == (width < sliver) and result >= 0

  if width < sliver { (sliver * (sliver - width)).ceil_div(width) } else { 0 }
}

expect [100, 90, 50, 20, 1].map(width => sliver_cost(width, 100)) == [0, 12, 100, 400, 9900]

fn total(found: [Edge], tiles: Stripes, sliver: Spacing) -> Penalty {
  var sum = Penalty {}
  for edge in found {
    sum = sum.plus(rate(edge, tiles, sliver), edge.strip.height())
  }

  sum
}

// Supposes that every row is like `tiles`, and wraps the floor's y around at `repeat`. Item n is
// the penalty for all the lines below n. It goes round twice, so that a row can straddle the wrap.
fn running_totals(found: [Edge], tiles: Stripes, sliver: Spacing, repeat: Int) -> List<Penalty> {
  // How much each line's penalty differs from the line before.
  var steps = List.filled(repeat, Penalty {})
  for edge in found {
    per_line = rate(edge, tiles, sliver)
    (first, end) = (edge.strip.south.floor_mod(repeat), edge.strip.north.floor_mod(repeat))
    wraps = edge.strip.north.floor_div(repeat) - edge.strip.south.floor_div(repeat)
    steps[0] = steps[0].plus(per_line, wraps)
    steps[first] = steps[first].plus(per_line)
    steps[end] = steps[end].plus(per_line, -1)
  }

  var totals: List<Penalty> = [Penalty {}], sum = Penalty {}
  for _ in 0..2 {
    var line = Penalty {}
    for step in steps {
      line = line.plus(step)
      sum = sum.plus(line)
      totals.push(sum)
    }
  }

  totals
}
