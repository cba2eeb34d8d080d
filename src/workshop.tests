// Cuts and lays a floor from the printed report, a millimeter at a time, as a tiler would. Only the
// pattern is taken from the job, and report.tests checks that against the starting lines.
import ./floor_model { is_field, is_floor, is_in, tile_number }
import ./houses { House, Pantry, Rugs, Several, reach, with_oversize, with_rugs }
import ./pages { between, boxes_to_buy, number, page_for, slivers_listed }
import ./jobs
import ./patterns { Pattern }
import ./plans { Grain, Oversize, Plan, Settings }
import ./reading
import ./rects { Rect }
import ./wishes { Coordinate, laid_at }

// A row of the cut list, by its column headings.
type Row = Map<Text, Text>

const columns: List<Text> = [
  "No.", "Room", "Lay at", "Size", "Factory", "Tile", "From", "Mark at", "Turn", "Notes",
]

fn rows_of(page: Str) -> List<Row> {
  lines = between(page, "Cut list\n", "\n\n").lines()
  top = lines.find_where(line => line.contains("Lay at  ")) else return []
  starts = columns.map(name => lines[top].find_bytes(name) else panic("there's no {name} column"))
  lines[top + 1..].map(line => Map.of_pairs(List.filled_by(columns.size, i => {
    end = min(starts.get(i + 1) else line.size, line.size)
    (columns[i], "{line[min(starts[i], end)..end].trim()}")
  })))
}

// Two numbers, as in 600x300 or 5,-95.
fn pair(word: Str) -> (Int, Int) {
  numbers = word.replace("x", ",").split(',').map(part => number(part))
  (numbers[0], numbers[1])
}

fn rect_at(corner: Str, size: Str) -> Rect {
  ((west, south), (width, height)) = (pair(corner), pair(size))
  Rect.sized(west, south, width, height)
}

// The notes that start with this word, without it.
fn notes(row: Row, word: Str) -> List<Text> {
  row["Notes"].split_text("; ").filter_map(note => note.strip_prefix("{word} ").map(s => "{s}"))
}

// What's drawn on the uncut tile.
fn marked(row: Row) -> Rect {
  size = notes(row, "mark").first() else return rect_at(row["Mark at"], row["Size"])
  expect notes(row, "mark").size == 1 and row["Notes"].starts_with("mark ") and size != row["Size"]
  rect_at(row["Mark at"], size)
}

// One square millimeter of a piece. `factory` has the ways in which it faces a factory edge.
data Speck { x: Int, y: Int, factory: List<(Int, Int)> }

const ways: List<(Int, Int)> = [(0, 1), (1, 0), (0, -1), (-1, 0)]  // North, east, south and west.

fn cut_out(blank: Rect, face: Rect) -> List<Speck> {
  var specks = List<Speck>()
  for x in blank.west..blank.east {
    for y in blank.south..blank.north {
      expect face.has(x, y)
      specks.push(Speck { x, y, factory: ways.filter(((dx, dy)) => not face.has(x + dx, y + dy)) })
    }
  }

  specks
}

fn turned_clockwise(speck: Speck) -> Speck {
  Speck { x: speck.y, y: -speck.x, factory: speck.factory.map(((dx, dy)) => (dy, -dx)) }
}

fn quarter_turns(row: Row, grain: Grain) -> Int {
  count = ["", "quarter right", "half", "quarter left"].find(row["Turn"]) else panic("no such turn")
  expect count == 0 or grain == :plain or (grain == :lengthwise and count == 2)
  count
}

// `Size`, with the extra for each `-` under `Factory`, or as much of that as a new tile can give.
fn size_before_trimming(row: Row, face: Rect, settings: Settings) -> (Int, Int) {
  var width = pair(row["Size"]).0, height = pair(row["Size"]).1
  for side, (dx, dy) in ways {
    if row["Factory"][side] != '-' { continue }

    width += dx.abs() * settings.oversize
    height += dy.abs() * settings.oversize
  }

  if settings.grain == :plain and face.holds(Rect.sized(0, 0, height, width)) {
    return (width, height)
  }

  (min(width, face.width()), min(height, face.height()))
}

// The row says how much there is to trim, just where that's less than was asked for. `blank` has
// been turned to lie as it's laid.
fn expect_extra_noted(row: Row, blank: Rect, oversize: Oversize) {
  ((width, height), factory) = (pair(row["Size"]), row["Factory"])
  directions = [
    ("east-west", blank.width() - width, Int(factory[1] == '-') + Int(factory[3] == '-')),
    ("north-south", blank.height() - height, Int(factory[0] == '-') + Int(factory[2] == '-')),
  ]
  expected = directions
    .filter(((_, extra, cut_sides)) => extra < cut_sides * oversize)
    .map(((name, extra, _)) => "only {extra} mm extra {name}")
  expect notes(row, "only").size == expected.size
  if not expected.is_empty() {
    expect row["Notes"].starts_with("mark {notes(row, "mark")[0]}; {expected.join("; ")}")
  }
}

fn bounds(specks: [Speck]) -> Rect {
  (xs, ys) = (specks.map(speck => speck.x), specks.map(speck => speck.y))
  Rect {
    west: xs.min() else 0,
    south: ys.min() else 0,
    east: (xs.max() else 0) + 1,
    north: (ys.max() else 0) + 1,
  }
}

// Trims the blank to the row's `Size`, a millimeter at a time, and only where `Factory` has a `-`.
fn trimmed(blank: Rect, row: Row) -> Rect {
  (width, height) = pair(row["Size"])
  var left = blank
  for _ in 0..blank.area() {
    if row["Factory"][0] == '-' and left.height() > height { left.north -= 1 }
    if row["Factory"][1] == '-' and left.width() > width { left.east -= 1 }
    if row["Factory"][2] == '-' and left.height() > height { left.south += 1 }
    if row["Factory"][3] == '-' and left.width() > width { left.west += 1 }
  }

  left
}

// Cuts the row's piece, turns it, trims it, notches it and puts it on the floor.
fn laid(row: Row, face: Rect, settings: Settings) -> List<Speck> {
  var specks = cut_out(marked(row), face)
  for _ in 0..quarter_turns(row, settings.grain) {
    specks = specks.map(speck => turned_clockwise(speck))
  }

  blank = bounds(specks)
  expect (blank.width(), blank.height()) == size_before_trimming(row, face, settings)
  expect_extra_noted(row, blank, settings.oversize)
  kept = trimmed(blank, row)
  specks.retain(speck => kept.has(speck.x, speck.y))

  (west, south) = (kept.west, kept.south)
  (width, height) = pair(row["Size"])
  expect specks.size == width * height
  expect specks.all(speck => speck.x - west < width and speck.y - south < height)

  notches = notes(row, "notch").map(note => rect_at(between(note, " at ", ";"), note.cut(' ').0))
  (x, y) = pair(row["Lay at"])
  specks
    .filter(speck => not notches.any(notch => notch.has(speck.x - west, speck.y - south)))
    .map(speck => Speck { ..speck, x: x + speck.x - west, y: y + speck.y - south })
}

// No cut edge meets a joint, and the Factory column names just the sides that lie on one.
fn expect_factory_edges(row: Row, specks: [Speck], plan: Plan, pattern: Pattern) {
  points = Set.of(specks.map(speck => (speck.x, speck.y)))
  own = tile_number(pattern, specks[0].x, specks[0].y)
  var letters = ""
  for side, (dx, dy) in ways {
    var is_on_joint = false
    for speck in specks {
      (x, y) = (speck.x + dx, speck.y + dy)
      expect tile_number(pattern, speck.x, speck.y) == own
      if points.has((x, y)) { continue }

      if tile_number(pattern, x, y) != own or is_field(plan, x, y) {
        expect speck.factory.has((dx, dy))
        is_on_joint = true
      }
    }

    letters.push(if is_on_joint { "NESW"[side] } else { '-' })
  }

  expect row["Factory"] == letters
}

// Whether cuts that go right across can part the blanks, without the blade touching any of them.
fn can_saw_apart(blanks: [Rect], blade: Int) -> Bool {
  if blanks.size <= 1 { return true }

  for turned in [copy blanks, blanks.map(blank => blank.transposed())] {
    for at in turned.map(blank => blank.east) {
      before = turned.filter(blank => blank.east <= at)
      after = turned.filter(blank => at + blade <= blank.west)
      if not after.is_empty() and before.size + after.size == blanks.size {
        return can_saw_apart(before, blade) and can_saw_apart(after, blade)
      }
    }
  }

  false
}

// Returns how many tiles are cut.
fn expect_tiles_shared(rows: [Row], blade: Int) -> Int {
  var blanks = Map<Text, List<Rect>>()
  for index, row in rows {
    expect number(row["No."]) == index + 1
    if blanks.has(row["Tile"]) {
      earlier = number(row["From"].trim_prefix("offcut of "))
      expect earlier <= index and rows[earlier - 1]["Tile"] == row["Tile"]
    } else {
      expect row["From"] == "new tile"
    }

    blanks.get_or_insert(row["Tile"], []).push(marked(row))
  }

  expect blanks.all((_, from_one_tile) => can_saw_apart(from_one_tile, blade))
  blanks.size
}

// Returns how many whole tiles it takes to finish the floor.
fn expect_rest_is_whole(covered: Set<(Int, Int)>, plan: Plan, pattern: Pattern) -> Int {
  var bare = Map<(Int, Int), Int>()
  for x in -reach..reach {
    for y in -reach..reach {
      tile = tile_number(pattern, x, y) else continue
      if is_field(plan, x, y) and not covered.has((x, y)) { bare.increment(tile) }
    }
  }

  expect bare.all((_, area) => area == plan.settings.tile.length * plan.settings.tile.width)
  bare.size
}

fn expect_boxes(page: Str, plan: Plan, tiles: Int) {
  var boxes = 0
  while boxes * plan.settings.box * 100 < tiles * (100 + plan.settings.spare) { boxes += 1 }
  expect boxes_to_buy(page) == boxes
  expect number(between(page, ", for ", " tile")) == tiles
}

// Rule 1, in the report's own figures.
fn expect_areas(page: Str, plan: Plan, pattern: Pattern) {
  var tile = 0, joints = 0, gaps = 0
  for x in -reach..reach {
    for y in -reach..reach {
      if not is_floor(plan, x, y) { continue }

      if not is_field(plan, x, y) {
        gaps += 1
      } else if tile_number(pattern, x, y) is none {
        joints += 1
      } else {
        tile += 1
      }
    }
  }

  expect between(page, "Floor ", ".")
    == "{tile + joints + gaps} mm2 = tile {tile} + joints {joints} + gaps {gaps}"
}

// The row names a room or a doorway that its piece is in.
fn expect_located(row: Row, specks: [Speck], plan: Plan) {
  name = if row["Room"].starts_with("door ") { row["Room"] } else { "room {row["Room"]}" }
  space = plan.places.first_where(place => place.title() == name) else panic("there's no {name}")
  expect specks.any(speck => space.region.any(rect => rect.has(speck.x, speck.y)))
}

type Points = Set<(Int, Int)>

// The points of each line that goes square across the piece, from one edge to the opposite one.
fn lines_across(points: Points) -> List<List<(Int, Int)>> {
  var found = List<List<(Int, Int)>>()
  for (x, y) in points {
    for (dx, dy) in [(1, 0), (0, 1)] {
      if points.has((x - dx, y - dy)) { continue }

      var width = 1
      while points.has((x + width * dx, y + width * dy)) { width += 1 }
      found.push(List.filled_by(width, step => (x + step * dx, y + step * dy)))
    }
  }

  found
}

fn thinnest_across(points: Points) -> Int {
  lines_across(points).map(line => line.size).min() else panic("a piece is never empty")
}

// The points at which the piece is narrower than the limit, one way or the other.
fn thin_part(points: Points, limit: Int) -> List<(Int, Int)> {
  lines_across(points).filter(line => line.size < limit).flat_map(line => line)
}

// The four square millimeters around a corner. Opposite ones are two apart in this list.
const quarters: List<(Int, Int)> = [(0, 0), (-1, 0), (-1, -1), (0, -1)]

// Each corner that has the piece on three sides, and the side where it hasn't.
fn inside_corners(points: Points) -> List<((Int, Int), Int)> {
  var found = List<((Int, Int), Int)>()
  for (x, y) in points {
    for (dx, dy) in quarters {
      around = quarters.map(((u, v)) => points.has((x - dx + u, y - dy + v)))
      if around.count(has => has) == 3 and around.find(false) is some(missing) {
        found.push_unique(((x - dx, y - dy), missing))
      }
    }
  }

  found
}

// The steps are fine enough to land on every millimeter line that's crossed, and between them.
fn runs_through(points: Points, from: (Int, Int), to: (Int, Int)) -> Bool {
  (dx, dy) = (to.0 - from.0, to.1 - from.1)
  steps = 2 * max(dx.abs(), 1) * max(dy.abs(), 1)
  for step in 1..steps {
    (x, y) = (from.0 * steps + dx * step, from.1 * steps + dy * step)
    if quarters.any(
      ((u, v)) => not points.has(((x + u).floor_div(steps), (y + v).floor_div(steps)))
    ) {
      return false
    }
  }

  true
}

fn shortest_neck(points: Points) -> Int {
  corners = inside_corners(points)
  var shortest = Int.max_value()
  for (from, way) in corners {
    for (to, other_way) in corners {
      if other_way == way + 2 and runs_through(points, from, to) {
        shortest = min(shortest, ((to.0 - from.0).pow(2) + (to.1 - from.1).pow(2)).isqrt())
      }
    }
  }

  shortest
}

// Whether water that's poured around the piece misses any of what's cut out of it. It runs between
// points that only meet at a corner.
fn has_dry_hole(points: Points, outer: Rect) -> Bool {
  tray = outer.grown(1, 1)
  var wet = Set<(Int, Int)>(), next: List<(Int, Int)> = [(tray.west, tray.south)]
  while next.pop() is some((x, y)) {
    if not tray.has(x, y) or points.has((x, y)) or wet.has((x, y)) { continue }

    wet.add((x, y))
    for u in x - 1..=x + 1 {
      for v in y - 1..=y + 1 { next.push((u, v)) }
    }
  }

  wet.size + points.size < tray.area()
}

// A piece with a closed hole says so once, after its last notch, and no other does.
fn expect_hole_noted(row: Row, points: Points) {
  has_hole = has_dry_hole(points, rect_at(row["Lay at"], row["Size"]))
  expect row["Notes"].count("hole") == Int(has_hole)
  if has_hole {
    last = notes(row, "notch").last() else panic("a hole is a notch")
    expect row["Notes"].contains("notch {last}; closed hole, split it for a post")
  }
}

// The row and the Slivers section say if the piece is too thin anywhere. `listed` has the places
// that the section gives for it. Returns how thin it is.
fn expect_measured(row: Row, points: Points, plan: Plan, listed: [Text]) -> Int {
  (thinnest, neck) = (thinnest_across(points), shortest_neck(points))

  is_sliver = thinnest < plan.settings.sliver
  expect notes(row, "sliver").join("") == if is_sliver { "of {thinnest} mm" } else { "" }
  expect listed.count(place => place != "at a neck") == Int(is_sliver)

  has_neck = neck < min(thinnest, plan.settings.sliver)
  expect notes(row, "neck").join("") == if has_neck { "of {neck} mm" } else { "" }
  expect listed.count(place => place == "at a neck") == Int(has_neck)
  min(thinnest, neck)
}

// A sliver is called out of sight exactly when none of its thin part shows.
fn expect_out_of_sight(points: Points, plan: Plan, listed: [Text]) {
  thin = thin_part(points, plan.settings.sliver)
  expect listed.has("out of sight")
    == (not thin.is_empty() and thin.all(((x, y)) => is_in(plan, :hidden, x, y)))
}

// The floor is only called sound if it is, and then by its thinnest piece.
fn expect_verdict(page: Str, plan: Plan, thinnest: Int?) {
  (section, limit) = (between(page, "Slivers\n", "\n\n"), plan.settings.sliver)
  match thinnest {
    none => expect section == "  None."
    some(width) if width < limit => expect not section.contains("None")
    some(width) => expect section == "  None under {limit} mm. The thinnest piece is {width} mm."
  }
}

fn expect_report_tiles_floor(plan: Plan) -> List<Row> {
  job = jobs.work_out(plan)
  page = page_for(job)
  (rows, tile) = (rows_of(page), plan.settings.tile)
  face = if page.contains("rows that run east-west") {
    Rect.sized(0, 0, tile.length, tile.width)
  } else {
    Rect.sized(0, 0, tile.width, tile.length)
  }

  listings = slivers_listed(page)
  expect listings.map(each => each.place == "at a neck").is_sorted()  // Necks come last.

  var covered = Set<(Int, Int)>(), widths = List<Int>()
  for row in rows {
    specks = laid(row, face, plan.settings)
    expect_factory_edges(row, specks, plan, job.pattern)
    expect_located(row, specks, plan)
    points = Set.of(specks.map(speck => (speck.x, speck.y)))
    listed = listings.filter(each => each.number == number(row["No."])).map(each => each.place)
    widths.push(expect_measured(row, points, plan, listed))
    expect_out_of_sight(points, plan, listed)
    expect_hole_noted(row, points)
    for Speck { x, y, .. } in specks {
      expect is_field(plan, x, y) and tile_number(job.pattern, x, y) is not none
      expect not covered.has((x, y))
      covered.add((x, y))
    }
  }

  expect_verdict(page, plan, widths.min())
  cut = expect_tiles_shared(rows, plan.settings.blade)
  whole = expect_rest_is_whole(covered, plan, job.pattern)
  expect page.contains("  {whole} laid whole, and {cut} cut into {rows.size} piece")
  expect_boxes(page, plan, whole + cut)
  expect_areas(page, plan, job.pattern)
  rows
}

test "cutting and laying what's printed tiles the floor, from the boxes to buy" (house: House) {
  _ = expect_report_tiles_floor(house.plan())
}

test "among crowded cabinets, every piece that's too thin is listed" (pantry: Pantry) {
  _ = expect_report_tiles_floor(pantry.plan())
}

test "the report tiles the floor wherever laid tile puts the pattern" (
  house: House,
  pantry: Pantry,
  x: Coordinate,
  y: Coordinate,
) {
  _ = expect_report_tiles_floor(laid_at(house.plan(), x, y))
  _ = expect_report_tiles_floor(laid_at(pantry.plan(), x, y))
}

test "among many hidden places, a sliver is out of sight just if none of its thin part shows" (
  house: House,
  pantry: Pantry,
  rugs: Rugs,
  x: Coordinate,
  y: Coordinate,
) {
  _ = expect_report_tiles_floor(laid_at(with_rugs(house.plan(), rugs), x, y))
  _ = expect_report_tiles_floor(laid_at(with_rugs(pantry.plan(), rugs), x, y))
}

test "oversize pieces can be cut as printed, and tile the floor once they're trimmed" (
  house: House,
  pantry: Pantry,
  oversize: Several,
) {
  _ = expect_report_tiles_floor(with_oversize(house.plan(), oversize))
  _ = expect_report_tiles_floor(with_oversize(pantry.plan(), oversize))
}

// What the report says of the floor once it's laid, without the numbers that pairing gives.
fn finished_floor(plan: Plan) -> List<Text> {
  job = jobs.work_out(plan)
  page = page_for(job)
  pieces = rows_of(page).map(row => {
    place = [row["Room"], row["Lay at"], row["Size"], row["Factory"]]
    (place[..] + notes(row, "notch") + notes(row, "sliver") + notes(row, "neck")).join("|")
  })

  lines = page.lines().filter(line => line.contains("Line ") or line.contains(" end is "))
  ["{between(page, "Floor ", "\n\n")}", lines.join("\n")] + pieces.sorted()
}

test "once they're trimmed, the pieces are the same as without oversize" (
  house: House,
  oversize: Oversize,
  corner: (Coordinate, Coordinate)?,
) {
  plan = if corner is some((x, y)) { laid_at(house.plan(), x, y) } else { house.plan() }
  expect finished_floor(with_oversize(plan, oversize)) == finished_floor(plan)
}

test "a piece that gets a quarter turn is marked with its sides swapped" {
  rows = expect_report_tiles_floor(reading.read_plan("""
    tile 10x6
    joint 1
    gap 0
    blade 1
    box 5
    grain plain
    room a 0,0 16x12
    door d 2,-2 3x2
    """))
  expect rows.map(row => row.values().join("|")) == [
    "1|a|0,-2|5x8|NE--|1|new tile|1,2||notch 2x2 at 0,0",
    "2|a|6,0|6x6|NE-W|2|new tile|0,4||",
    "3|a|13,0|3x6|N--W|2|offcut of 2|0,0|quarter right|mark 6x3",
    "4|a|0,7|5x5|-ES-|3|new tile|1,0||",
    "5|a|6,7|6x5|-ESW|4|new tile|0,0||",
    "6|a|13,7|3x5|--SW|4|offcut of 5|0,7|quarter left|mark 5x3",
  ]
}
