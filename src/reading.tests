import ./houses { House }
import ./wishes { Requests, alignments_for, text_with }

const basics = "tile 300x600\njoint 3\nbox 8\n"

// What's wrong with a plan that has this as its fourth line.
fn complaint(line: Str) -> Text {
  _ = read_plan(basics + line) catch e { return "{e.line else 0}: {e.message}" }
  "nothing"
}

test "three settings are enough" {
  expect read_plan(basics).settings
    == Settings { tile: Tile { length: 600, width: 300 }, joint: 3, box: 8, sliver: 100 }
  expect read_plan("tile 1x1\nbox 1") fails PlanError { line: none, .. }
}

test "every setting is read" {
  more = "gap 8\nblade 1\nspare 0\nsliver 50\npattern third\nrows north-south\ngrain one-way"
  expect read_plan(basics + more).settings == Settings {
    ..read_plan(basics).settings,
    gap: 8,
    blade: 1,
    spare: 0,
    sliver: 50,
    stagger: :third,
    heading: :north_south,
    grain: :one_way,
  }
}

test "oversize is a whole number from 0 to 100, given once" {
  expect read_plan(basics).settings.oversize == 0
  amount = each(0, 1, 100)
  expect read_plan("{basics}oversize {amount}").settings.oversize == amount

  word = each("-1", "101", "2.5", "10mm")
  expect complaint("oversize {word}")
    == "4: expected a whole number from 0 to 100, but found `{word}`"
  expect complaint("oversize") == "4: oversize takes one value, with no spaces or unit"
  expect complaint("oversize 0\noversize 0") == "5: oversize is already on line 4"
}

test "a place is a rectangle or an outline, among comments and blank lines" {
  plan = read_plan("\u{feff}{basics}\r\n# Rooms\nroom a -5,0 10x20 # ok\r\ndoor a 5,0 9,0 9,4 5,4")
  expect plan.places == [
    Place { kind: :room, name: "a", region: [Rect.sized(-5, 0, 10, 20)], line: 6 },
    Place { kind: :door, name: "a", region: [Rect.sized(5, 0, 4, 4)], line: 7 },
  ]
}

test "a mistake is reported with its line" {
  expect complaint("joint 2") == "4: joint is already on line 2"
  expect complaint("gap 5 mm") == "4: gap takes one value, with no spaces or unit"
  expect complaint("gap 2.5") == "4: expected a whole number from 0 to 10000, but found `2.5`"
  expect complaint("sliver 301") == "4: expected a whole number from 0 to 300, but found `301`"
  expect complaint("pattern diagonal") == "4: pattern is one of straight, half, third"
  expect complaint("wall 3").starts_with("4: `wall` isn't one of room, door, cabinet, hidden, tile")
  expect complaint("room 0,0 9,0 9,9 0,9").starts_with("4: expected `room NAME X,Y WIDTHxHEIGHT`")
  expect complaint("room a 0,0 9,9") == "4: expected a size such as 600x300, but found `9,9`"
  expect complaint("room a 0,0 0x9")
    == "4: expected a whole number from 1 to 1000000, but found `0`"
  expect complaint("room a 0 9x9") == "4: expected a corner such as 0,2400, but found `0`"
  expect complaint("room a 0,0 9,1 9,9 0,9") == "4: the side from 0,0 to 9,1 isn't square"
  expect complaint("room \u{1b}a 0,0 1x1") == "4: a name can't have control characters"
  expect complaint("room a\u{ffff} 0,0 1x1") == "4: a name can't have control characters"
  expect complaint("room a 0,0 1x1\nroom a 1,0 1x1") == "5: room a is already on line 4"
}

// These are the characters that XML 1.0 allows, apart from white space and those above U+FFFF.
test "a name only has characters that a drawing can hold" {
  for code in 0..=0xffff {
    char = Char.of(u32(code)) else continue
    plan = read_plan("{basics}room a{char}b 0,0 1x1") catch _ { continue }
    expect plan.places[0].name == "a{char}b"
    expect code is 0x21..=0xd7ff | 0xe000..=0xfffd
  }

  expect complaint("room küche-台所 0,0 1x1") == "nothing"
}

test "a house reads back as it was written" (house: House) {
  (found, expected) = (read_plan(house.text()), house.plan())
  expect found.settings == expected.settings
  expect found.places
    == expected.places.map(place => Place { ..place, region: regions.runs(place.region) })
}

test "alignments read back as they were written" (house: House, requests: Requests) {
  wanted = alignments_for(house, requests)
  expect read_plan(text_with(house, wanted)).alignments == wanted
}

test "an alignment may come before its place, whatever that's called" {
  plan = read_plan(
    "center either y door within within 10000\n{basics}room within 0,0 9x9\ndoor within 9,1 2x3"
  )
  door = Anchor { kind: :door, name: "within", outer: Rect.sized(9, 1, 2, 3) }
  expect plan.alignments
    == [Alignment { wish: :center(:either, :y, door), tolerance: 10_000, line: 1 }]
}

test "a wrongly formed alignment is reported with its line" {
  line = each(
    "center",
    "center tile x room",
    "center tiles x room a",
    "center tile z room a",
    "center x tile room a",
    "center tile x room a 5",
    "center tile x room a within",
    "center tile x room a within 5 mm",
    "full",
    "full south a",
    "full up room a",
    "full south room a within 0",
    "laid",
    "laid 1 2",
    "laid 1,2 3,4",
    "laid 1,2 about 3",
  )
  expect complaint("{line}\nroom a 0,0 9x9").starts_with("4: expected `{line.cut(' ').0} ")
}

test "an alignment's numbers and place are checked" {
  expect complaint("laid 1,2 within 0") == "nothing"
  expect complaint("laid 1,2 within -1")
    == "4: expected a whole number from 0 to 10000, but found `-1`"
  expect complaint("laid 1,2 within 10001")
    == "4: expected a whole number from 0 to 10000, but found `10001`"
  expect complaint("laid 12") == "4: expected a corner such as 0,2400, but found `12`"
  expect complaint("full west door a\nroom a 0,0 9x9") == "4: the plan has no door a"
  expect complaint("full west hidden a\nhidden a 0,0 9x9")
    == "4: expected room, door or cabinet, but found `hidden`"
}

type Coordinate = Int where -2 <= it <= 2

test "any walk along square corners is read or refused" (turns: List<Coordinate>) {
  corners = List.filled_by(turns.size, i => {
    (a, b) = (turns[i], turns[(i + 1) % turns.size])
    if i % 2 == 0 { "{a},{b}" } else { "{b},{a}" }
  })

  plan = read_plan("{basics}room a {corners.join(" ")}") catch e {
    expect e.line == 4
    return
  }

  expect not plan.places[0].region.is_empty()
}
