// Cuts a piece from its row of the cut list, a millimeter at a time, as a tiler would.
import ./pages { Row, between, marked, notes, pair, rect_at }
import ./plans { Grain, Oversize, Settings }
import ./rects { Rect }

// One square millimeter of a piece. `factory` has the ways in which it faces a factory edge.
pub data Speck { x: Int, y: Int, factory: List<(Int, Int)> }

// North, east, south and west.
pub const ways: List<(Int, Int)> = [(0, 1), (1, 0), (0, -1), (-1, 0)]

fn cut_out(blank: Rect, face: Rect) -> List<Speck> {
  var specks = List<Speck>()
  for x in blank.west..blank.east {
    for y in blank.south..blank.north {
      expect face.has(x, y)
      specks.push(Speck { x, y, factory: ways.filter(((dx, dy)) => not face.has(x + dx, y + dy)) })
    }
  }

  specks
}

fn turned_clockwise(speck: Speck) -> Speck {
  Speck { x: speck.y, y: -speck.x, factory: speck.factory.map(((dx, dy)) => (dy, -dx)) }
}

fn quarter_turns(row: Row, grain: Grain) -> Int {
  count = ["", "quarter right", "half", "quarter left"].find(row["Turn"]) else panic("no such turn")
  expect count == 0 or grain == :plain or (grain == :lengthwise and count == 2)
  count
}

// `Size`, with the extra for each `-` under `Factory`, or as much of that as a new tile can give.
fn size_before_trimming(row: Row, face: Rect, settings: Settings) -> (Int, Int) {
  var width = pair(row["Size"]).0, height = pair(row["Size"]).1
  for side, (dx, dy) in ways {
    if row["Factory"][side] != '-' { continue }

    width += dx.abs() * settings.oversize
    height += dy.abs() * settings.oversize
  }

  if settings.grain == :plain and face.holds(Rect.sized(0, 0, height, width)) {
    return (width, height)
  }

  (min(width, face.width()), min(height, face.height()))
}

// The row says how much there is to trim, just where that's less than was asked for. `blank` has
// been turned to lie as it's laid.
fn expect_extra_noted(row: Row, blank: Rect, oversize: Oversize) {
  ((width, height), factory) = (pair(row["Size"]), row["Factory"])
  directions = [
    ("east-west", blank.width() - width, Int(factory[1] == '-') + Int(factory[3] == '-')),
    ("north-south", blank.height() - height, Int(factory[0] == '-') + Int(factory[2] == '-')),
  ]
  expected = directions
    .filter(((_, extra, cut_sides)) => extra < cut_sides * oversize)
    .map(((name, extra, _)) => "only {extra} mm extra {name}")
  expect notes(row, "only").size == expected.size
  if not expected.is_empty() {
    expect row["Notes"].starts_with("mark {notes(row, "mark")[0]}; {expected.join("; ")}")
  }
}

fn bounds(specks: [Speck]) -> Rect {
  (xs, ys) = (specks.map(speck => speck.x), specks.map(speck => speck.y))
  Rect {
    west: xs.min() else 0,
    south: ys.min() else 0,
    east: (xs.max() else 0) + 1,
    north: (ys.max() else 0) + 1,
  }
}

// Trims the blank to the row's `Size`, a millimeter at a time, and only where `Factory` has a `-`.
fn trimmed(blank: Rect, row: Row) -> Rect {
  (width, height) = pair(row["Size"])
  var left = blank
  for _ in 0..blank.area() {
    if row["Factory"][0] == '-' and left.height() > height { left.north -= 1 }
    if row["Factory"][1] == '-' and left.width() > width { left.east -= 1 }
    if row["Factory"][2] == '-' and left.height() > height { left.south += 1 }
    if row["Factory"][3] == '-' and left.width() > width { left.west += 1 }
  }

  left
}

// Cuts the row's piece, turns it, trims it, notches it and puts it on the floor.
pub fn laid(row: Row, face: Rect, settings: Settings) -> List<Speck> {
  var specks = cut_out(marked(row), face)
  for _ in 0..quarter_turns(row, settings.grain) {
    specks = specks.map(speck => turned_clockwise(speck))
  }

  blank = bounds(specks)
  expect (blank.width(), blank.height()) == size_before_trimming(row, face, settings)
  expect_extra_noted(row, blank, settings.oversize)
  kept = trimmed(blank, row)
  specks.retain(speck => kept.has(speck.x, speck.y))

  (west, south) = (kept.west, kept.south)
  (width, height) = pair(row["Size"])
  expect specks.size == width * height
  expect specks.all(speck => speck.x - west < width and speck.y - south < height)

  notches = notes(row, "notch").map(note => rect_at(between(note, " at ", ";"), note.cut(' ').0))
  (x, y) = pair(row["Lay at"])
  specks
    .filter(speck => not notches.any(notch => notch.has(speck.x - west, speck.y - south)))
    .map(speck => Speck { ..speck, x: x + speck.x - west, y: y + speck.y - south })
}

// Whether cuts that go right across can part the blanks, without the blade touching any of them.
pub fn can_saw_apart(blanks: [Rect], blade: Int) -> Bool {
  if blanks.size <= 1 { return true }

  for turned in [copy blanks, blanks.map(blank => blank.transposed())] {
    for at in turned.map(blank => blank.east) {
      before = turned.filter(blank => blank.east <= at)
      after = turned.filter(blank => at + blade <= blank.west)
      if not after.is_empty() and before.size + after.size == blanks.size {
        return can_saw_apart(before, blade) and can_saw_apart(after, blade)
      }
    }
  }

  false
}
