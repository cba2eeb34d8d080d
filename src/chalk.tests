import ./floors
import ./floor_model { is_in, span, tile_number, walk }
import ./houses { House, Several }
import ./patterns { Pattern }
import ./plans { Tile }
import ./reading
import ./tilings

fn start_in(places: Str) -> Start {
  plan = reading.read_plan("tile 100x100\njoint 0\nbox 1\n{places}")
  floor = floors.build(plan.places, 0)
  pattern = Pattern {
    tile: Tile { length: 100, width: 100 },
    joint: 0,
    stagger: :straight,
    heading: :east_west,
    along: 0,
    across: 0,
  }

  start(floor, tilings.lay(pattern, floor.field))
}

fn Line.summary(self) -> List<Text> {
  @marks.map(mark => "{mark.distance} {mark.side.name} {mark.landmark.title()}")
}

test "in a plain room, the lines cross near the middle" {
  expect start_in("room a 0,0 1000x620").first == Rect.sized(500, 300, 100, 100)
}

test "a line goes through the doorway, and is measured from what's nearest" {
  found = start_in("""
    room a 0,0 1000x1000
    room b 1100,0 500x900
    door d 1000,650 100x200
    cabinet c 0,880 50x120
    """)
  expect found.first == Rect.sized(800, 700, 100, 100)
  expect found.east_west.length == 1600
  expect found.east_west.summary() == ["180 north cabinet c", "200 north room b"]
  expect found.north_south.summary() == ["200 east room a", "200 east room a"]
}

test "with no whole tile, the largest piece comes first" {
  expect start_in("room a 80,0 90x50").first == Rect.sized(100, 0, 70, 50)
}

test "a tape from each landmark reaches the first tile's corner" (
  house: House,
  heading: Heading,
  along: Several,
  across: Several,
) {
  (plan, floor, pattern) = (house.plan(), house.floor(), house.pattern(heading, along, across))
  tiling = tilings.lay(pattern, floor.field)
  found = start(floor, tiling)
  (x, y) = (found.first.west, found.first.south)
  expect tile_number(pattern, x, y) is not none
  if not tiling.whole.is_empty() {
    expect tile_number(pattern, x - 1, y) != tile_number(pattern, x, y)
    expect tile_number(pattern, x, y - 1) != tile_number(pattern, x, y)
  }

  for line in [found.east_west, found.north_south] {
    for mark in line.marks {
      // Walk along the line to its end, and then toward the landmark.
      (u, v) = walk(plan, walk(plan, (x, y), mark.end), mark.side)
      expect mark.distance == match mark.side {
        :south => y - v
        :north => v + 1 - y
        :west => x - u
        :east => u + 1 - x
      }

      expect line.at == if line.heading == :east_west { y } else { x }
      is_cabinet = is_in(plan, :cabinet, u + mark.side.dx, v + mark.side.dy)
      expect (mark.landmark.kind == :cabinet) == is_cabinet
      expect is_cabinet or regions.has(mark.landmark.region, u, v)
    }
  }
}

test "no whole tile has a longer pair of lines than the first" (house: House, heading: Heading) {
  (plan, floor) = (house.plan(), house.floor())
  tiling = tilings.lay(house.pattern(heading, 0, 0), floor.field)
  found = start(floor, tiling)
  for tile in tiling.whole {
    corner = (tile.west, tile.south)
    expect span(plan, corner, :east_west) + span(plan, corner, :north_south)
      <= found.east_west.length + found.north_south.length
  }
}
