// Checks the doors that Layout names, by stepping out of each millimeter of every door.
import ./houses { Few, House, Pantry, Wall }
import ./jobs
import ./pages { layout_remarks, page_for }
import ./plans { Place, Plan, Settings, Tile }
import ./rects { Rect }
import ./regions
import ./wishes { Coordinate, laid_at }

// The other rooms and doors that are one step north, east, south or west of a point of this place.
fn stepped_into(places: [Place], from: Place) -> List<Text> {
  var found = List<Text>()
  for rect in from.region {
    for x in rect.west..rect.east {
      for y in rect.south..rect.north {
        for (u, v) in [(x, y + 1), (x + 1, y), (x, y - 1), (x - 1, y)] {
          space = places.first_where(p => (p.kind is :room | :door) and regions.has(p.region, u, v))
            else continue
          if space != from { found.push_unique("{space.kind.name} {space.name}") }
        }
      }
    }
  }

  found
}

fn door_lines(plan: Plan) -> List<Text> {
  var lines = List<Text>()
  for place in plan.places {
    if place.kind == :door and stepped_into(plan.places, place) is [only] {
      lines.push("  Door {place.name} opens only into {only}.")
    }
  }

  lines
}

fn expect_doors_named(plan: Plan) {
  remarks = layout_remarks(page_for(jobs.work_out(plan)))
  expect remarks.filter(line => not line.starts_with("  Tiles stop ")) == door_lines(plan)
}

// A room or a door on a coarse grid, where many meet along a side or just at a corner.
pub data Block { is_door: Bool, at: (Wall, Wall), extra: (Few, Few) }

// A block is left out if the plan would be refused for it, as overlapping or not connected.
pub fn plan_of_blocks(blocks: [Block], is_reversed: Bool) -> Plan {
  var places: List<Place> = [
    Place { kind: :room, name: "a", region: [Rect.sized(0, 0, 4, 4)], line: 1 },
  ]
  for index, Block { is_door, at, extra } in blocks {
    region: List<Rect> = [Rect.sized(4 * at.0 - 4, 4 * at.1 - 4, 4 + 2 * extra.0, 4 + 2 * extra.1)]
    place = Place {
      kind: if is_door { :door } else { :room },
      name: "p{index}",
      region,
      line: index + 2,
    }

    if places.any(other => regions.overlap(other.region, region)) { continue }
    if not stepped_into(places, place).is_empty() { places.push(place) }
  }

  if is_reversed { places.reverse() }

  Plan {
    settings: Settings { tile: Tile { length: 5, width: 5 }, joint: 1, box: 1, sliver: 1, gap: 0 },
    places,
  }
}

test "every door that opens into just one place is named, and no other is" (
  blocks: [Block; 10],
  is_reversed: Bool,
) {
  expect_doors_named(plan_of_blocks(blocks, is_reversed))
}

test "the same doors are named wherever the pattern lies, and a cabinet never is" (
  house: House,
  pantry: Pantry,
  x: Coordinate,
  y: Coordinate,
) {
  expect_doors_named(house.plan())
  expect_doors_named(laid_at(house.plan(), x, y))
  expect_doors_named(pantry.plan())
}
