import ./plans { Stagger }
import ./reading

// With tiles of 100x100, one of which has its corner at 0,0, and joints of 10 and gaps of 5.
fn widened_in(places: Str, stagger: Stagger = :straight) -> List<Text> {
  plan = reading.read_plan("tile 100x100\njoint 10\nbox 1\n{places}")
  pattern = Pattern {
    tile: plan.settings.tile,
    joint: 10,
    stagger,
    heading: :east_west,
    along: 0,
    across: 0,
  }

  widened(floors.build(plan.places, 5), pattern, 5)
    .map(wide => "{wide.place.name} {wide.side.name} {wide.reading}")
}

test "a joint that runs into a wall doesn't count, even with a tile just beyond it" {
  expect widened_in("room a -5,94 330x121", :half) == []
}

test "a room's walls on one side share the longest reading, and so do a cabinet's faces" {
  expect widened_in("room a -5,-5 215,-5 215,108 50,108 50,222 -5,222") == ["a north 12"]
  expect widened_in("room a -5,-5 440x440\ncabinet c 107,109 100x100") == ["c west 13"]
}

test "a tape that runs along another wall's gap doesn't count" {
  expect widened_in("room a -5,45 400x100\ndoor d 98,-5 80x50") == ["d west 12"]
}
