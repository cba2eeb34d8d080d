import ./reading

fn floor_of(places: Str) -> Floor {
  build(reading.read_plan("{places}\ntile 9x9\njoint 1\nbox 1").places, 5)
}

fn complaint(places: Str) -> Text {
  _ = floor_of(places) catch e { return "{e.line else 0}: {e.message}" }
  "nothing"
}

const two_rooms = "room a 0,0 100x100\nroom b 110,0 100x100\n"

test "the field runs through a doorway, with a gap at each jamb" {
  floor = floor_of("{two_rooms}door d 100,30 10x40")
  expect regions.area(floor.surface) == 20_400
  expect regions.runs(floor.field).has(Rect { west: 5, south: 35, east: 205, north: 65 })
  expect regions.area(floor.field) == 2 * 90 * 90 + 20 * 30
}

test "rooms that adjoin have no wall between them" {
  floor = floor_of("room a 0,0 100x100\nroom b 100,0 50x100")
  expect regions.runs(floor.field) == [Rect.sized(5, 5, 140, 90)]
}

test "a cabinet has a gap, and a hidden place is tiled" {
  floor = floor_of("room a 0,0 100x100\ncabinet c 0,60 100x40\nhidden h 0,0 20x20")
  expect regions.runs(floor.field) == [Rect.sized(5, 5, 90, 50)]
}

test "places that don't make one floor are refused" {
  expect complaint("door d 0,0 9x9") == "0: the plan needs a room"
  expect complaint("{two_rooms}door d 99,30 11x40") == "3: door d overlaps room a"
  expect complaint("{two_rooms}door d 100,30 9x40")
    == "2: room b isn't connected to room a; a door must reach both its rooms"
  expect complaint("room a 0,0 9x9\nroom b 9,9 9x9").starts_with("2: room b isn't connected")
  expect complaint("room a 0,0 9x9\ncabinet c 5,5 5x4")
    == "2: cabinet c isn't wholly inside the rooms"
  expect complaint("room a 0,0 9x9\nhidden h 9,0 5x4") == "2: hidden h isn't in any room"
}
