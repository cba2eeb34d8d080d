// These tests do what a tiler would, with only the report's words and the floor to go by.
import ./floor_model { is_floor, span, walk }
import ./houses { House }
import ./jobs
import ./pages { between, boxes_to_buy, number, page_for, slivers_listed }
import ./patterns { Pattern }
import ./plans { Plan }
import ./reading
import ./wishes { Requests, alignments_for, slow_distance, text_with }

fn crossing(page: Str) -> (Int, Int) {
  (number(between(page, "at x = ", ".")), number(between(page, "at y = ", ".")))
}

// Where a line falls if its end is at this point, and is measured as in "5 mm north of cabinet c."
fn measure(plan: Plan, end: (Int, Int), words: Str) -> Int {
  distance = number(words.cut(' ').0)
  (side, dx, dy) = match between(words, " mm ", " of ") {
    "north" => (Compass.south, 0, -1)
    "south" => (Compass.north, 0, 1)
    "east" => (Compass.west, -1, 0)
    "west" => (Compass.east, 1, 0)
    else => panic("`{words}` has no direction")
  }

  (x, y) = walk(plan, end, side)
  is_named = plan.places.any(place => match place.kind {
    :room => words.ends_with(" of the {side.name} wall of room {place.name}")
      and regions.has(place.region, x, y)
    :door => words.ends_with(" of the {side.name} side of door {place.name}")
      and regions.has(place.region, x, y)
    :cabinet =>
      words.ends_with(" of cabinet {place.name}") and regions.has(place.region, x + dx, y + dy)
    :hidden => false
  })

  expect is_named
  match side {
    :south => y + distance
    :north => y + 1 - distance
    :west => x + distance
    :east => x + 1 - distance
  }
}

test "measuring from the walls that are named puts both lines where the report says" (
  house: House,
) {
  plan = house.plan()
  page = page_for(jobs.work_out(plan))
  (x, y) = crossing(page)
  expect is_floor(plan, x, y)
  for (end, at) in [(Compass.west, y), (Compass.east, y), (Compass.south, x), (Compass.north, x)] {
    expect measure(plan, walk(plan, (x, y), end), between(page, "Its {end.name} end is ", "."))
      == at
  }

  expect number(between(page, "Line A runs east-west for ", " mm"))
    == span(plan, (x, y), :east_west)
  expect number(between(page, "Line B runs north-south for ", " mm"))
    == span(plan, (x, y), :north_south)
}

fn expect_tiles_follow_lines(job: Job, page: Str) {
  expect page.contains("Lay a whole tile north of line A and east of line B")
  (x, y) = crossing(page)
  expect job.tiling.whole.any(tile => (tile.west, tile.south) == (x, y))
  is_east_west = page.contains("rows that run east-west")
  steps = if job.settings.stagger == :straight {
    "0"
  } else if is_east_west {
    between(page, "Going north from line A, rows start ", " mm east of line B, and then repeat.")
  } else {
    between(page, "Going east from line B, rows start ", " mm north of line A, and then repeat.")
  }

  shifts = steps.split_text(", ").map(word => number(word))
  (size, joint) = (job.settings.tile, job.settings.joint)
  for tile in job.tiling.whole + job.tiling.pieces.map(piece => piece.tile) {
    (along, across) = if is_east_west {
      (tile.west - x, tile.south - y)
    } else {
      (tile.south - y, tile.west - x)
    }

    expect across % (size.width + joint) == 0
    row = across / (size.width + joint)
    expect (along - shifts[row.floor_mod(shifts.size)]) % (size.length + joint) == 0
  }
}

fn expect_first_piece_follows_lines(job: Job, page: Str) {
  (x, y) = crossing(page)
  first = between(page, "No whole tile fits. Lay piece ", " with its south side on line A")
  west_side = between(page, "and its west side ", " line B.")
  west = if west_side == "on" { x } else { x - number(west_side.trim_suffix(" mm west of")) }
  piece = cut_list.entries(job)[number(first) - 1].cut.piece
  expect (piece.outer.west, piece.outer.south) == (west, y)
  expect job.tiling.pieces.all(other => regions.area(other.shape) <= regions.area(piece.shape))
}

test "following the report's words puts every tile where it was planned" (house: House) {
  job = jobs.work_out(house.plan())
  if job.tiling.whole.is_empty() {
    expect_first_piece_follows_lines(job, page_for(job))
  } else {
    expect_tiles_follow_lines(job, page_for(job))
  }
}

test "a first piece that's notched at its south-west corner reaches west of line B" {
  job = jobs.work_out(reading.read_plan("""
    tile 1200x600
    joint 3
    box 2
    pattern half
    room wc 0,0 900x1400
    door d 100,-100 700x100
    """))
  page = page_for(job)
  expect crossing(page) == (105, -95)
  expect page.contains(
    "Lay piece 1 with its south side on line A, and its west side 100 mm west of"
  )
  expect page.contains(" 1  wc    5,-95 ")
  expect_first_piece_follows_lines(job, page)
}

test "the layout repeats the plan's settings" (house: House) {
  page = page_for(jobs.work_out(house.plan()))
  tile = house.plan().settings.tile
  style = ["laid straight", "staggered by half", "staggered by a third"][house.stagger.rows - 1]
  expect page.contains(" {tile.length}x{tile.width} tiles, {style}, in rows")
  expect page.contains("Joints {house.joint} mm, wall gaps {house.gap} mm, blade {house.blade} mm.")
}

test "slivers are grouped by where they're seen, with the most visible first" {
  job = jobs.work_out(reading.read_plan("""
    tile 100x100
    joint 0
    gap 0
    box 1
    room a 0,0 20x1000
    door d 0,1000 20x100
    hidden h 0,0 20x100
    """))
  expect between(page_for(job), "Slivers\n", "\n\n").lines().map(line => line.trim()) == [
    "Under 33 mm, in a doorway: no. 11.",
    "Under 33 mm, beside a doorway: no. 8, 9, 10.",
    "Under 33 mm, along a wall: no. 2, 3, 4, 5, 6, 7.",
    "Under 33 mm, out of sight: no. 1.",
  ]
}

// How many pieces the Slivers section lists, and how many boxes there are to buy.
fn printed_cost(page: Str) -> (Int, Int) {
  (Set.of(slivers_listed(page).map(listing => listing.number)).size, boxes_to_buy(page))
}

fn expected_line(wish: Wish, pattern: Pattern, gap: Int) -> Text {
  off = slow_distance(wish, pattern, gap)
  words = match wish {
    :center(middle, axis, on) => {
      is_tile = middle != :joint and slow_distance(:center(:tile, axis, on), pattern, gap) == off
      "A {if is_tile { "tile" } else { "joint" }} is centered in {axis.name} on {on.kind.name} {on.name}"
    }
    :full(side, on) => "Tiles start full at the {side.name} side of {on.kind.name} {on.name}"
    :laid(x, y) => "A tile's south-west corner is at {x},{y}"
  }

  if off == 0 { "  {words}." } else { "  {words}, {off} mm off." }
}

test "the report says how each alignment is kept, and what the plan costs without them" (
  house: House,
  requests: Requests,
) {
  (wanted, free) = (alignments_for(house, requests), page_for(jobs.work_out(house.plan())))
  expect not free.contains("Alignment")
  if wanted.is_empty() { return }

  // The search's own tests check when that's a clash.
  job = jobs.work_out(reading.read_plan(text_with(house, wanted))) catch e {
    expect wanted.any(each => each.line == e.line)
    return
  }

  page = page_for(job)
  ((thin, boxes), (free_thin, free_boxes)) = (printed_cost(page), printed_cost(free))
  var lines = wanted.map(each => expected_line(each.wish, job.pattern, house.gap))
  lines.push(
    "  Thin pieces: {thin}, or {free_thin} without alignment. Boxes: {boxes}, or {free_boxes} without."
  )
  expect between(page, ".\n\nAlignment\n", "\n\nStarting lines\n") == lines.join("\n")
  if job.tiling.whole.is_empty() {
    expect_first_piece_follows_lines(job, page)
  } else {
    expect_tiles_follow_lines(job, page)
  }
}

test "a piece that's thin at a neck is counted, and just once if it's a sliver too" {
  floor = "room a 0,0 1213x1213\ncabinet p 0,910 890x303\ncabinet q 910,0 303x890"
  (limit, count) = each((200, 1), (400, 3))
  plan = reading.read_plan("tile 600x600\njoint 3\nbox 4\nsliver {limit}\n{floor}\nlaid 5,5")
  expect page_for(jobs.work_out(plan)).contains("Thin pieces: {count}, or {count} without")
}

test "an alignment can put tile on a floor that would be all joint without it" {
  plan = "tile 300x300\njoint 3\nbox 4\nroom a 0,0 12x12"
  expect jobs.work_out(reading.read_plan(plan)) fails plans.PlanError { line: none, .. }
  expect page_for(jobs.work_out(reading.read_plan("{plan}\nlaid 5,5")))
    .contains("Thin pieces: 1, or 0 without alignment. Boxes: 1, or 0 without.")
}

// The two pieces only share a tile if they're cut to size, and the alignment changes nothing.
test "the boxes without alignments are for the same oversize" {
  plan = "tile 300x300\njoint 0\ngap 0\nbox 1\nspare 0\nroom a 0,0 145x600\nfull south room a"
  (oversize, boxes) = each((0, 1), (10, 2))
  expect page_for(jobs.work_out(reading.read_plan("{plan}\noversize {oversize}")))
    .contains("Boxes: {boxes}, or {boxes} without.")
}
