import ./doors { Block, plan_of_blocks }
import ./floor_model { is_field, is_floor, tile_number }
import ./houses { House, Pantry, reach }
import ./jobs
import ./pages { layout_remarks, page_for }
import ./plans { Plan, Stagger }
import ./reading
import ./wishes { Coordinate, laid_at }

// With tiles of 100x100, one of which has its corner at 0,0, and joints of 10 and gaps of 5.
fn widened_in(places: Str, stagger: Stagger = :straight) -> List<Text> {
  plan = reading.read_plan("tile 100x100\njoint 10\nbox 1\n{places}")
  pattern = Pattern {
    tile: plan.settings.tile,
    joint: 10,
    stagger,
    heading: :east_west,
    along: 0,
    across: 0,
  }

  widened(floors.build(plan.places, 5), pattern, 5)
    .map(wide => "{wide.place.name} {wide.side.name} {wide.reading}")
}

test "a joint that runs into a wall doesn't count, even with a tile just beyond it" {
  expect widened_in("room a -5,94 330x121", :half) == []
}

test "a room's walls on one side share the longest reading, and so do a cabinet's faces" {
  expect widened_in("room a -5,-5 215,-5 215,108 50,108 50,222 -5,222") == ["a north 12"]
  expect widened_in("room a -5,-5 440x440\ncabinet c 107,109 100x100") == ["c west 13"]
}

test "a tape that runs along another wall's gap doesn't count" {
  expect widened_in("room a -5,45 400x100\ndoor d 98,-5 80x50") == ["d west 12"]
}

// What a tape reads from the wall behind this point, if it crosses the gap and then only joint, and
// meets a tile. One that goes farther than a joint's width is running along a joint.
fn tape_reading(plan: Plan, pattern: Pattern, from: (Int, Int), dx: Int, dy: Int) -> Int? {
  for length in plan.settings.gap..=plan.settings.gap + plan.settings.joint {
    (x, y) = (from.0 + length * dx, from.1 + length * dy)
    if not is_field(plan, x, y) { return none }
    if tile_number(pattern, x, y) is not none { return length }
  }

  none
}

fn name_of(place: Place, side: Str) -> Text {
  match place.kind {
    :room => "the {side} wall of room {place.name}"
    :door => "the {side} side of door {place.name}"
    else => "{place.kind.name} {place.name}"
  }
}

// Holds a tape to every millimeter of every wall and cabinet.
fn expect_gaps_reported(plan: Plan) {
  job = jobs.work_out(plan)
  sides = [("north", 0, 1), ("east", 1, 0), ("south", 0, -1), ("west", -1, 0)]
  var longest = Map<Text, Int>()
  for x in -reach..reach {
    for y in -reach..reach {
      if not is_floor(plan, x, y) { continue }

      for (side, dx, dy) in sides {
        if is_floor(plan, x + dx, y + dy) { continue }

        length = tape_reading(plan, job.pattern, (x, y), -dx, -dy) else continue
        place = plan.places.first_where(
          p => p.kind == :cabinet and regions.has(p.region, x + dx, y + dy)
        )
          else plan.places.first_where(p => p.kind != :hidden and regions.has(p.region, x, y))
          else panic("the point is on the floor")
        edit so_far = longest.get_or_insert(name_of(place, side), 0)
        so_far = max(so_far, length)
      }
    }
  }

  var expected = List<Text>()
  for place in plan.places {
    for (side, _, _) in sides {
      name = name_of(place, side)
      if longest.get(name) is some(length) and length > plan.settings.gap {
        expected.push_unique("  Tiles stop up to {length} mm from {name}.")
      }
    }
  }

  // Only the lines about doors come before them.
  remarks = layout_remarks(page_for(job))
  expect remarks[remarks.count(line => line.starts_with("  Door "))..] == expected
}

test "the layout gives every gap that a tape finds widened, and no other" (house: House) {
  expect_gaps_reported(house.plan())
}

test "among crowded cabinets, each widened gap is put down to the right one" (pantry: Pantry) {
  expect_gaps_reported(pantry.plan())
}

test "widened gaps are reported wherever laid tile puts the pattern" (
  house: House,
  x: Coordinate,
  y: Coordinate,
) {
  expect_gaps_reported(laid_at(house.plan(), x, y))
}

test "widened gaps are reported among many small rooms and doors" (
  blocks: [Block; 10],
  is_reversed: Bool,
) {
  expect_gaps_reported(plan_of_blocks(blocks, is_reversed))
}
