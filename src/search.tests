import ./floors
import ./houses { House, is_field, is_in, reach }
import ./pieces
import ./plans { Kind, Plan }
import ./reading

// A doorway's reach is scaled down to suit the tiny houses.
const near = 2

fn best_for(plan: Plan) -> Choice {
  gap = plan.settings.gap
  floor = floors.build(plan.places, gap)
  best_position(plan.settings, Outline {
    east_west: edges.find(floor, :east_west, gap, near),
    north_south: edges.find(floor, :north_south, gap, near),
  })
}

fn cuts_for(text: Str) -> List<(Int, Int)> {
  plan = reading.read_plan("joint 0\ngap 0\nbox 1\n{text}")
  tiling = pieces.lay(best_for(plan).pattern, floors.build(plan.places, 0).field)
  var sizes = tiling.pieces
    .sorted_by(piece => piece.outer.west)
    .map(piece => (piece.outer.width(), piece.outer.height()))
  sizes.dedup()
  sizes
}

test "a sliver is shared out between opposite walls" {
  expect cuts_for("tile 300x300\nroom a 0,0 920x600") == [(160, 300)]
}

test "the pattern turns if it then fits, unless the rows are fixed" {
  expect cuts_for("tile 600x300\nroom a 7,9 900x1200") == []
  expect cuts_for("tile 600x300\nroom a 7,9 900x1200\nrows east-west") == [(450, 300)]
}

test "the thin cut goes where it's hidden" {
  room = "tile 300x300\nsliver 100\nroom a 0,0 920x600"
  expect cuts_for("{room}\nhidden h 0,0 50x600") == [(100, 300), (220, 300)]
  expect cuts_for("{room}\nhidden h 870,0 50x600") == [(220, 300), (100, 300)]
}

// A millimeter of edge, with the direction into the field and the distance to its far side.
data Spot { x: Int, y: Int, dx: Int, dy: Int, clearance: Int, weight: Int }

fn is_within(plan: Plan, kind: Kind, x: Int, y: Int, dx: Int, dy: Int) -> Bool {
  for u in x - dx..=x + dx {
    for v in y - dy..=y + dy {
      if is_in(plan, kind, u, v) { return true }
    }
  }

  false
}

fn spots(plan: Plan) -> List<Spot> {
  var found = List<Spot>()
  for x in -reach..reach {
    for y in -reach..reach {
      if not is_field(plan, x, y) { continue }

      for (dx, dy) in [(1, 0), (-1, 0), (0, 1), (0, -1)] {
        if is_field(plan, x - dx, y - dy) { continue }

        var clearance = 0, faces_door = false
        while is_field(plan, x + clearance * dx, y + clearance * dy) {
          if is_in(plan, :door, x + clearance * dx, y + clearance * dy) { faces_door = true }
          clearance += 1
        }

        gap = plan.settings.gap
        by_cabinet = is_within(plan, :cabinet, x, y, gap + dx.abs(), gap + dy.abs())
        weight = weight_of(
          is_in(plan, :hidden, x, y),
          is_within(plan, :door, x, y, gap, gap),
          is_within(plan, :door, x, y, near, near),
          by_cabinet,
          faces_door,
        )
        found.push(Spot { x, y, dx, dy, clearance, weight })
      }
    }
  }

  found
}

table weight_of(hidden: Bool, in_door: Bool, by_door: Bool, by_cabinet: Bool, faces: Bool) -> Int {
  true | _    | _    | _    | _    => 1
  _    | true | _    | _    | _    => 200
  _    | _    | true | _    | _    => 30
  _    | _    | _    | true | _    => 3
  _    | _    | _    | _    | true => 20
  _    | _    | _    | _    | _    => 10
}

// Walks in from each spot, and counts the millimeters of the first tile that it meets.
fn slow_penalty(all: [Spot], pattern: Pattern, sliver: Int) -> Penalty {
  (length, width, joint) = (pattern.tile.length, pattern.tile.width, pattern.joint)
  rows = pattern.stagger.rows
  var sum = Penalty {}
  for spot in all {
    (along, across, forward, sideways) = match pattern.heading {
      :east_west => (spot.x - pattern.along, spot.y - pattern.across, spot.dx, spot.dy)
      :north_south => (spot.y - pattern.along, spot.x - pattern.across, spot.dy, spot.dx)
    }

    shift = across.floor_div(width + joint).floor_mod(rows) * (length + joint) / rows
    (start, size) = if forward != 0 { (along - shift, length) } else { (across, width) }
    direction = forward + sideways

    var seen = 0
    for step in 0..spot.clearance {
      at = (start + step * direction).floor_mod(size + joint)
      if at < size { seen += 1 }
      if at == if direction > 0 { size - 1 } else { 0 } { break }
    }

    if seen == 0 { continue }
    if seen < sliver {
      sum.slivers += spot.weight * ((sliver * sliver - 1) / seen + 1 - sliver)
    }

    sum.trimming += spot.weight * (size - seen) * (size - seen)
  }

  sum
}

test "no position beats the one that's chosen" (house: House) {
  set_time_limit(120s)
  plan = house.plan()
  (all, best) = (spots(plan), best_for(plan))
  Settings { tile, joint, sliver, stagger, .. } = plan.settings
  expect best.pattern
    == house.pattern(best.pattern.heading, best.pattern.along, best.pattern.across)
  expect best.penalty == slow_penalty(all, best.pattern, sliver)
  expect house.heading is none or house.heading == best.pattern.heading
  for heading in Heading.all {
    if house.heading is some(fixed) and heading != fixed { continue }

    for along in 0..tile.length + joint {
      for across in 0..stagger.rows * (tile.width + joint) {
        expect slow_penalty(all, house.pattern(heading, along, across), sliver) >= best.penalty
      }
    }
  }
}

test "with no penalty for slivers, no piece is one" (house: House) {
  best = best_for(house.plan())
  if best.penalty.slivers > 0 { return }

  tiling = pieces.lay(best.pattern, house.floor().field)
  expect tiling.pieces.all(piece => piece.thinnest() >= house.plan().settings.sliver)
}
