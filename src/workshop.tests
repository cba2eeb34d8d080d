// Lays a floor from the printed report, and checks the rest of the report against it. Only the
// pattern is taken from the job, and report.tests checks that against the starting lines.
import ./bench { Speck, can_saw_apart, laid, ways }
import ./floor_model { is_field, is_floor, is_in, tile_number }
import ./houses { House, Pantry, Rugs, Several, reach, with_oversize, with_rugs }
import ./jobs
import ./pages {
  Row, between, boxes_to_buy, marked, notes, number, page_for, rect_at, rows_of, slivers_listed,
}
import ./patterns { Pattern }
import ./plans { Oversize, Plan }
import ./reading
import ./rects { Rect }
import ./shapes { Points, has_dry_hole, shortest_neck, thin_part, thinnest_across }
import ./wishes { Coordinate, laid_at }

// No cut edge meets a joint, and the Factory column names just the sides that lie on one.
fn expect_factory_edges(row: Row, specks: [Speck], plan: Plan, pattern: Pattern) {
  points = Set.of(specks.map(speck => (speck.x, speck.y)))
  own = tile_number(pattern, specks[0].x, specks[0].y)
  var letters = ""
  for side, (dx, dy) in ways {
    var is_on_joint = false
    for speck in specks {
      (x, y) = (speck.x + dx, speck.y + dy)
      expect tile_number(pattern, speck.x, speck.y) == own
      if points.has((x, y)) { continue }

      if tile_number(pattern, x, y) != own or is_field(plan, x, y) {
        expect speck.factory.has((dx, dy))
        is_on_joint = true
      }
    }

    letters.push(if is_on_joint { "NESW"[side] } else { '-' })
  }

  expect row["Factory"] == letters
}

// Returns how many tiles are cut.
fn expect_tiles_shared(rows: [Row], blade: Int) -> Int {
  var blanks = Map<Text, List<Rect>>()
  for index, row in rows {
    expect number(row["No."]) == index + 1
    if blanks.has(row["Tile"]) {
      earlier = number(row["From"].trim_prefix("offcut of "))
      expect earlier <= index and rows[earlier - 1]["Tile"] == row["Tile"]
    } else {
      expect row["From"] == "new tile"
    }

    blanks.get_or_insert(row["Tile"], []).push(marked(row))
  }

  expect blanks.all((_, from_one_tile) => can_saw_apart(from_one_tile, blade))
  blanks.size
}

// Returns how many whole tiles it takes to finish the floor.
fn expect_rest_is_whole(covered: Set<(Int, Int)>, plan: Plan, pattern: Pattern) -> Int {
  var bare = Map<(Int, Int), Int>()
  for x in -reach..reach {
    for y in -reach..reach {
      tile = tile_number(pattern, x, y) else continue
      if is_field(plan, x, y) and not covered.has((x, y)) { bare.increment(tile) }
    }
  }

  expect bare.all((_, area) => area == plan.settings.tile.length * plan.settings.tile.width)
  bare.size
}

fn expect_boxes(page: Str, plan: Plan, tiles: Int) {
  var boxes = 0
  while boxes * plan.settings.box * 100 < tiles * (100 + plan.settings.spare) { boxes += 1 }
  expect boxes_to_buy(page) == boxes
  expect number(between(page, ", for ", " tile")) == tiles
}

// The floor is all tile, joints and gaps, in the report's own figures.
fn expect_areas(page: Str, plan: Plan, pattern: Pattern) {
  var tile = 0, joints = 0, gaps = 0
  for x in -reach..reach {
    for y in -reach..reach {
      if not is_floor(plan, x, y) { continue }

      if not is_field(plan, x, y) {
        gaps += 1
      } else if tile_number(pattern, x, y) is none {
        joints += 1
      } else {
        tile += 1
      }
    }
  }

  expect between(page, "Floor ", ".")
    == "{tile + joints + gaps} mm2 = tile {tile} + joints {joints} + gaps {gaps}"
}

// The row names a room or a doorway that its piece is in.
fn expect_located(row: Row, specks: [Speck], plan: Plan) {
  name = if row["Room"].starts_with("door ") { row["Room"] } else { "room {row["Room"]}" }
  space = plan.places.first_where(place => place.title() == name) else panic("there's no {name}")
  expect specks.any(speck => space.region.any(rect => rect.has(speck.x, speck.y)))
}

// A piece with a closed hole says so once, after its last notch, and no other does.
fn expect_hole_noted(row: Row, points: Points) {
  has_hole = has_dry_hole(points, rect_at(row["Lay at"], row["Size"]))
  expect row["Notes"].count("hole") == Int(has_hole)
  if has_hole {
    last = notes(row, "notch").last() else panic("a hole is a notch")
    expect row["Notes"].contains("notch {last}; closed hole, split it for a post")
  }
}

// The row and the Slivers section say if the piece is too thin anywhere. `listed` has the places
// that the section gives for it. Returns how thin it is.
fn expect_measured(row: Row, points: Points, plan: Plan, listed: [Text]) -> Int {
  (thinnest, neck) = (thinnest_across(points), shortest_neck(points))

  is_sliver = thinnest < plan.settings.sliver
  expect notes(row, "sliver").join("") == if is_sliver { "of {thinnest} mm" } else { "" }
  expect listed.count(place => place != "at a neck") == Int(is_sliver)

  has_neck = neck < min(thinnest, plan.settings.sliver)
  expect notes(row, "neck").join("") == if has_neck { "of {neck} mm" } else { "" }
  expect listed.count(place => place == "at a neck") == Int(has_neck)
  min(thinnest, neck)
}

// A sliver is called out of sight exactly when none of its thin part shows.
fn expect_out_of_sight(points: Points, plan: Plan, listed: [Text]) {
  thin = thin_part(points, plan.settings.sliver)
  expect listed.has("out of sight")
    == (not thin.is_empty() and thin.all(((x, y)) => is_in(plan, :hidden, x, y)))
}

// The floor is only called sound if it is, and then by its thinnest piece.
fn expect_verdict(page: Str, plan: Plan, thinnest: Int?) {
  (section, limit) = (between(page, "Slivers\n", "\n\n"), plan.settings.sliver)
  match thinnest {
    none => expect section == "  None."
    some(width) if width < limit => expect not section.contains("None")
    some(width) => expect section == "  None under {limit} mm. The thinnest piece is {width} mm."
  }
}

fn expect_report_tiles_floor(plan: Plan) -> List<Row> {
  job = jobs.work_out(plan)
  page = page_for(job)
  (rows, tile) = (rows_of(page), plan.settings.tile)
  face = if page.contains("rows that run east-west") {
    Rect.sized(0, 0, tile.length, tile.width)
  } else {
    Rect.sized(0, 0, tile.width, tile.length)
  }

  listings = slivers_listed(page)
  expect listings.map(each => each.place == "at a neck").is_sorted()  // Necks come last.

  var covered = Set<(Int, Int)>(), widths = List<Int>()
  for row in rows {
    specks = laid(row, face, plan.settings)
    expect_factory_edges(row, specks, plan, job.pattern)
    expect_located(row, specks, plan)
    points = Set.of(specks.map(speck => (speck.x, speck.y)))
    listed = listings.filter(each => each.number == number(row["No."])).map(each => each.place)
    widths.push(expect_measured(row, points, plan, listed))
    expect_out_of_sight(points, plan, listed)
    expect_hole_noted(row, points)
    for Speck { x, y, .. } in specks {
      expect is_field(plan, x, y) and tile_number(job.pattern, x, y) is not none
      expect not covered.has((x, y))
      covered.add((x, y))
    }
  }

  expect_verdict(page, plan, widths.min())
  cut = expect_tiles_shared(rows, plan.settings.blade)
  whole = expect_rest_is_whole(covered, plan, job.pattern)
  expect page.contains("  {whole} laid whole, and {cut} cut into {rows.size} piece")
  expect_boxes(page, plan, whole + cut)
  expect_areas(page, plan, job.pattern)
  rows
}

test "cutting and laying what's printed tiles the floor, from the boxes to buy" (house: House) {
  _ = expect_report_tiles_floor(house.plan())
}

test "among crowded cabinets, every piece that's too thin is listed" (pantry: Pantry) {
  _ = expect_report_tiles_floor(pantry.plan())
}

test "the report tiles the floor wherever laid tile puts the pattern" (
  house: House,
  pantry: Pantry,
  x: Coordinate,
  y: Coordinate,
) {
  _ = expect_report_tiles_floor(laid_at(house.plan(), x, y))
  _ = expect_report_tiles_floor(laid_at(pantry.plan(), x, y))
}

test "among many hidden places, a sliver is out of sight just if none of its thin part shows" (
  house: House,
  pantry: Pantry,
  rugs: Rugs,
  x: Coordinate,
  y: Coordinate,
) {
  _ = expect_report_tiles_floor(laid_at(with_rugs(house.plan(), rugs), x, y))
  _ = expect_report_tiles_floor(laid_at(with_rugs(pantry.plan(), rugs), x, y))
}

test "oversize pieces can be cut as printed, and tile the floor once they're trimmed" (
  house: House,
  pantry: Pantry,
  oversize: Several,
) {
  _ = expect_report_tiles_floor(with_oversize(house.plan(), oversize))
  _ = expect_report_tiles_floor(with_oversize(pantry.plan(), oversize))
}

// What the report says of the floor once it's laid, without the numbers that pairing gives.
fn finished_floor(plan: Plan) -> List<Text> {
  job = jobs.work_out(plan)
  page = page_for(job)
  pieces = rows_of(page).map(row => {
    place = [row["Room"], row["Lay at"], row["Size"], row["Factory"]]
    (place[..] + notes(row, "notch") + notes(row, "sliver") + notes(row, "neck")).join("|")
  })

  lines = page.lines().filter(line => line.contains("Line ") or line.contains(" end is "))
  ["{between(page, "Floor ", "\n\n")}", lines.join("\n")] + pieces.sorted()
}

test "once they're trimmed, the pieces are the same as without oversize" (
  house: House,
  oversize: Oversize,
  corner: (Coordinate, Coordinate)?,
) {
  plan = if corner is some((x, y)) { laid_at(house.plan(), x, y) } else { house.plan() }
  expect finished_floor(with_oversize(plan, oversize)) == finished_floor(plan)
}

test "a piece that gets a quarter turn is marked with its sides swapped" {
  rows = expect_report_tiles_floor(reading.read_plan("""
    tile 10x6
    joint 1
    gap 0
    blade 1
    box 5
    grain plain
    room a 0,0 16x12
    door d 2,-2 3x2
    """))
  expect rows.map(row => row.values().join("|")) == [
    "1|a|0,-2|5x8|NE--|1|new tile|1,2||notch 2x2 at 0,0",
    "2|a|6,0|6x6|NE-W|2|new tile|0,4||",
    "3|a|13,0|3x6|N--W|2|offcut of 2|0,0|quarter right|mark 6x3",
    "4|a|0,7|5x5|-ES-|3|new tile|1,0||",
    "5|a|6,7|6x5|-ESW|4|new tile|0,0||",
    "6|a|13,7|3x5|--SW|4|offcut of 5|0,7|quarter left|mark 5x3",
  ]
}
