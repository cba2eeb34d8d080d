import ./reading

const flat = """
  tile 300x300
  joint 2
  box 8
  room west 0,0 2000x3000
  room east 2100,0 2000x3000
  door between 2000,1000 100x800
  cabinet counter 0,1500 600x1500
  hidden fridge 3500,0 600x600
  """

fn sight_at(heading: Heading, x: Int, y: Int, far_side: Int = 50) -> Sight {
  floor = floors.build(reading.read_plan(flat).places, 5)
  point = facing(heading, [Rect.sized(x, y, 1, 1)])[0]
  found = find(floor, heading, 5).filter(edge => edge.strip.overlaps(point))
  expect found.size == 1
  found[0].sight(far_side)
}

test "each stretch of edge is seen as its place suggests" {
  expect sight_at(:north_south, 2050, 1005) == :doorway
  expect sight_at(:east_west, 1994, 700) == :beside_door
  expect sight_at(:east_west, 1994, 699) == :wall
  expect sight_at(:east_west, 4094, 1005) == :facing_door
  expect sight_at(:east_west, 5, 1200) == :facing_door
  expect sight_at(:east_west, 4094, 1004) == :wall
  expect sight_at(:east_west, 605, 1600) == :cabinet
  expect sight_at(:north_south, 300, 1494) == :cabinet
  expect sight_at(:east_west, 4094, 599) == :hidden
}

test "an edge is only hidden as far in as the hidden place reaches" {
  expect sight_at(:east_west, 4094, 599, 595) == :hidden
  expect sight_at(:east_west, 4094, 599, 596) == :wall
}

test "the nearest tile ends at a joint or at the opposite edge" {
  tiles = Stripes { origin: 0, size: 100, pitch: 103 }
  west = Edge {
    strip: Rect.sized(90, 0, 1, 9),
    is_low_end: true,
    clearance: 500,
    plain_sight: :wall,
    hidden_depth: 0,
  }

  expect west.nearest_tile(tiles) == Crossing { width: 10, far_side: 10 }
  expect Edge { ..west, is_low_end: false }.nearest_tile(tiles)
    == Crossing { width: 91, far_side: 91 }
  expect Edge { ..west, clearance: 4 }.nearest_tile(tiles) == Crossing { width: 4, far_side: 4 }

  in_joint = Edge { ..west, strip: Rect.sized(101, 0, 1, 9) }
  expect in_joint.nearest_tile(tiles) == Crossing { width: 100, far_side: 102 }
  expect Edge { ..in_joint, clearance: 9 }.nearest_tile(tiles) == Crossing { width: 7, far_side: 9 }
  expect Edge { ..in_joint, clearance: 2 }.nearest_tile(tiles) is none
}
