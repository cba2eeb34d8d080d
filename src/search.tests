import ./cut_list
import ./floors
import ./floor_model { is_field, is_in, tile_number }
import ./houses { House, Rugs, reach, with_rugs }
import ./jobs
import ./plans { Kind, Plan }
import ./reading
import ./regions
import ./wishes { Request, Requests, alignments_for, slow_kept }
import ./tilings

// A doorway's reach is scaled down to suit the tiny houses.
const near = 2

fn best_for(plan: Plan) -> Choice {
  gap = plan.settings.gap
  floor = floors.build(plan.places, gap)
  best_position(plan.settings, plan.alignments, Perimeter {
    east_west: edges.find(floor, :east_west, gap, near),
    north_south: edges.find(floor, :north_south, gap, near),
  })
}

fn cuts_for(text: Str) -> List<(Int, Int)> {
  plan = reading.read_plan("joint 0\ngap 0\nbox 1\n{text}")
  tiling = tilings.lay(best_for(plan).pattern, floors.build(plan.places, 0).field)
  var sizes = tiling.pieces
    .sorted_by(piece => piece.outer.west)
    .map(piece => (piece.outer.width(), piece.outer.height()))
  sizes.dedup()
  sizes
}

test "a sliver is shared out between opposite walls" {
  expect cuts_for("tile 300x300\nroom a 0,0 920x600") == [(160, 300)]
}

test "the pattern turns if it then fits, unless the rows are fixed" {
  expect cuts_for("tile 600x300\nroom a 7,9 900x1200") == []
  expect cuts_for("tile 600x300\nroom a 7,9 900x1200\nrows east-west") == [(450, 300)]
}

test "the thin cut goes where it's hidden" {
  room = "tile 300x300\nsliver 100\nroom a 0,0 920x600"
  expect cuts_for("{room}\nhidden h 0,0 100x600") == [(100, 300), (220, 300)]
  expect cuts_for("{room}\nhidden h 820,0 100x600") == [(220, 300), (100, 300)]
}

test "a hidden place that's narrower than the cut doesn't break a tie" {
  strip = each("0,0 50x600", "870,0 50x600", "0,0 99x600")
  expect cuts_for("tile 300x300\nsliver 100\nroom a 0,0 920x600\nhidden h {strip}") == [(160, 300)]
}

fn sliver_count(text: Str) -> Int {
  job = jobs.work_out(reading.read_plan(text))
  job.tiling.pieces.count(piece => piece.thinnest_across() < job.settings.sliver)
}

test "a position with no slivers is found, though an edge ends in one of its joints" {
  plan = """
    tile 300x300
    joint 3
    box 8
    pattern half
    room a 0,0 3280x3269
    room b 3390,-885 2847x3581
    door d 3280,418 110x700
    cabinet c 0,0 745x1359
    """
  expect sliver_count(plan) == 0
}

test "a stagger by thirds gets a real quarter turn, where that avoids a sliver" {
  tiles = "tile 600x600\njoint 2\nbox 8\npattern third"
  expect sliver_count("{tiles}\nroom a 0,0 1780x2088\ncabinet c 0,0 874x1131") == 0
  expect sliver_count("{tiles}\nroom a -2088,0 2088x1780\ncabinet c -1131,0 1131x874") == 0
}

// A millimeter of edge, with the direction into the field and the distance to its far side.
// `shown` has each step from it that no hidden place covers.
data Spot { x: Int, y: Int, dx: Int, dy: Int, clearance: Int, shown: List<Int>, plain_weight: Int }

// For a piece whose last millimeter is this many steps from the spot.
fn Spot.weight(self, last_step: Int) -> Int {
  if @shown.any(step => step <= last_step) { @plain_weight } else { 1 }
}

fn is_within(plan: Plan, kind: Kind, x: Int, y: Int, dx: Int, dy: Int) -> Bool {
  plan.places.any(
    place => place.kind == kind and place.region.any(rect => {
      rect.west <= x + dx and x - dx < rect.east and rect.south <= y + dy and y - dy < rect.north
    })
  )
}

fn spots(plan: Plan, door_reach: Int) -> List<Spot> {
  var found = List<Spot>()
  for x in -reach..reach {
    for y in -reach..reach {
      if not is_field(plan, x, y) { continue }

      for (dx, dy) in [(1, 0), (-1, 0), (0, 1), (0, -1)] {
        if is_field(plan, x - dx, y - dy) { continue }

        var clearance = 0, faces_door = false, shown = List<Int>()
        while is_field(plan, x + clearance * dx, y + clearance * dy) {
          (u, v) = (x + clearance * dx, y + clearance * dy)
          if is_in(plan, :door, u, v) { faces_door = true }
          if not is_in(plan, :hidden, u, v) { shown.push(clearance) }
          clearance += 1
        }

        gap = plan.settings.gap
        by_cabinet = is_within(plan, :cabinet, x, y, gap + dx.abs(), gap + dy.abs())
        plain_weight = weight_of(
          is_within(plan, :door, x, y, gap, gap),
          is_within(plan, :door, x, y, door_reach, door_reach),
          by_cabinet,
          faces_door,
        )
        found.push(Spot { x, y, dx, dy, clearance, shown, plain_weight })
      }
    }
  }

  found
}

table weight_of(in_door: Bool, by_door: Bool, by_cabinet: Bool, faces: Bool) -> Int {
  true | _    | _    | _    => 200
  _    | true | _    | _    => 30
  _    | _    | true | _    => 3
  _    | _    | _    | true => 20
  _    | _    | _    | _    => 10
}

// Walks in from each spot, and counts the millimeters of the first tile that it meets.
fn slow_penalty(all: [Spot], pattern: Pattern, sliver: Int) -> Penalty {
  (length, width, joint) = (pattern.tile.length, pattern.tile.width, pattern.joint)
  rows = pattern.stagger.rows
  var sum = Penalty {}
  for spot in all {
    (along, across, forward, sideways) = match pattern.heading {
      :east_west => (spot.x - pattern.along, spot.y - pattern.across, spot.dx, spot.dy)
      :north_south => (spot.y - pattern.along, spot.x - pattern.across, spot.dy, spot.dx)
    }

    row = across.floor_div(width + joint)
    shift = (if pattern.is_mirrored { -row } else { row }).floor_mod(rows) * (length + joint) / rows
    (start, size) = if forward != 0 { (along - shift, length) } else { (across, width) }
    direction = forward + sideways

    var seen = 0, last_seen = 0
    for step in 0..spot.clearance {
      at = (start + step * direction).floor_mod(size + joint)
      if at < size {
        seen += 1
        last_seen = step
      }

      if at == if direction > 0 { size - 1 } else { 0 } { break }
    }

    if seen == 0 { continue }

    weight = spot.weight(last_seen)

    // A walk that goes along a joint meets no piece.
    (x, y) = (spot.x + last_seen * spot.dx, spot.y + last_seen * spot.dy)
    if seen < sliver and tile_number(pattern, x, y) is not none {
      sum.slivers += weight * ((sliver * sliver - 1) / seen + 1 - sliver)
    }

    sum.trimming += weight * (size - seen) * (size - seen)
  }

  sum
}

// Every position that the house's plan allows, in the order that wins a tie.
fn positions(house: House) -> List<Pattern> {
  Settings { tile, joint, stagger, .. } = house.plan().settings
  var found = List<Pattern>()
  for heading in Heading.all {
    if house.heading is some(fixed) and heading != fixed { continue }

    for is_mirrored in [false, true] {
      base = Pattern { ..house.pattern(heading, 0, 0), is_mirrored }
      for along in 0..tile.length + joint {
        for across in 0..stagger.rows * (tile.width + joint) {
          found.push(Pattern { ..base, along, across })
        }
      }
    }
  }

  found
}

fn expect_no_better(house: House, all: [Spot], chosen: Pattern) {
  (allowed, sliver) = (positions(house), house.plan().settings.sliver)
  expect allowed.min_by(other => slow_penalty(all, other, sliver)) == chosen
}

test "no position beats the one that's chosen" (house: House, rugs: Rugs) {
  set_time_limit(120s)
  plan = with_rugs(house.plan(), rugs)
  (all, best) = (spots(plan, near), best_for(plan))
  expect best.penalty == slow_penalty(all, best.pattern, plan.settings.sliver)
  expect_no_better(house, all, best.pattern)
}

test "no position beats a whole job's, with a doorway's real reach" (house: House) {
  set_time_limit(120s)
  expect_no_better(house, spots(house.plan(), 300), jobs.work_out(house.plan()).pattern)
}

fn expect_best_or_first_clash(house: House, wanted: [Alignment]) {
  (plan, everywhere) = (Plan { ..house.plan(), alignments: wanted }, positions(house))
  most =
    everywhere.map(other => slow_kept(wanted, other, house.gap)).max() else panic("no position")
  best = best_for(plan) catch e {
    expect most < wanted.size and e.line == wanted[most].line
    return
  }

  all = spots(plan, near)
  allowed = everywhere.filter(other => slow_kept(wanted, other, house.gap) == wanted.size)
  expect allowed.min_by(other => slow_penalty(all, other, plan.settings.sliver)) == best.pattern
}

test "the best position that keeps the alignments wins, or the first clash is named" (
  house: House,
  requests: Requests,
) {
  set_time_limit(120s)
  expect_best_or_first_clash(house, alignments_for(house, requests))
}

// Those tolerances are large for such small tiles, so this is where most of the clashes are.
test "the first clash is named among many exact alignments" (
  house: House,
  requests: (Request, Request, Request, Request),
) {
  set_time_limit(120s)
  wanted = alignments_for(house, [requests.0, requests.1, requests.2, requests.3])
  expect_best_or_first_clash(house, wanted.map(each => Alignment { ..each, tolerance: 0 }))
}

test "any position's penalty is the model's, and is no less than its bound" (
  house: House,
  rugs: Rugs,
  along: u8,
  slide: u8,
  is_mirrored: Bool,
) {
  plan = with_rugs(house.plan(), rugs)
  (floor, sliver) = (floors.build(plan.places, house.gap), plan.settings.sliver)
  across = Int(slide) % (house.stagger.rows * (house.tile.0 + house.joint))
  pattern = Pattern { ..house.pattern(:east_west, along, across), is_mirrored }
  row_ends = edges.find(floor, :east_west, house.gap, near)
  row_sides = edges.find(floor, :north_south, house.gap, near)
  at_sides = total(row_sides, pattern, sliver)
  expect totals_at_ends(pattern, row_ends, sliver)[across].plus(at_sides)
    == slow_penalty(spots(plan, near), pattern, sliver)
  expect least_total(row_sides, Pattern { ..pattern, along: 0 }, sliver) <= at_sides
}

fn has_sliver(pattern: Pattern, floor: floors.Floor, limit: Int) -> Bool {
  tilings.lay(pattern, floor.field).pieces.any(piece => piece.thinnest_across() < limit)
}

test "there's a penalty for slivers exactly when a piece is one" (house: House) {
  best = best_for(house.plan())
  expect (best.penalty.slivers > 0)
    == has_sliver(best.pattern, house.floor(), house.plan().settings.sliver)
}

test "a job only has a sliver if every position has one" (house: House) {
  set_time_limit(120s)
  job = jobs.work_out(house.plan())
  if not has_sliver(job.pattern, job.floor, job.settings.sliver) { return }

  for other in positions(house) { expect has_sliver(other, job.floor, job.settings.sliver) }
}

// The same house, drawn with another wall to the north, and perhaps seen in a mirror.
fn redrawn(plan: Plan, quarter_turns: Int, is_mirrored: Bool) -> Plan {
  var other = plan
  for edit place in other.places {
    for edit rect in place.region {
      if is_mirrored { rect = Rect { ..rect, west: -rect.east, east: -rect.west } }

      for _ in 0..quarter_turns {
        rect = Rect { west: -rect.north, south: rect.west, east: -rect.south, north: rect.east }
      }
    }
  }

  if quarter_turns % 2 == 1 and plan.settings.heading is some(heading) {
    other.settings.heading = if heading == :east_west { :north_south } else { :east_west }
  }

  other
}

test "a house is tiled equally well, whichever way round it's drawn" (house: House) {
  lowest = best_for(house.plan()).penalty.slivers
  for quarter_turns in 0..4 {
    for is_mirrored in [false, true] {
      expect best_for(redrawn(house.plan(), quarter_turns, is_mirrored)).penalty.slivers == lowest
    }
  }
}

test "a sliver is listed under the most visible place where it's too thin" (
  house: House,
  rugs: Rugs,
) {
  plan = with_rugs(house.plan(), rugs)
  (job, all) = (jobs.work_out(plan), spots(plan, 300))
  for entry in cut_list.entries(job) {
    var weights = List<Int>()
    for spot in all {
      var width = 0
      while regions.has(entry.cut.piece.shape, spot.x + width * spot.dx, spot.y + width * spot.dy) {
        width += 1
      }

      if 0 < width < job.settings.sliver { weights.push(spot.weight(width - 1)) }
    }

    listed = edges.Sight.all.filter(sight => entry.thinness.has(:sliver(sight)))
    expect listed.size <= 1 and listed.first()?.weight == weights.max()
  }
}
