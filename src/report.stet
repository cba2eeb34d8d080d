// Words a job for the tiler.
import unicode
import ./alignments { Grant }
import ./chalk { Line }
import ./costs { Comparison }
import ./cut_list { Entry }
import ./cutting { Sides }
import ./edges { Sight }
import ./jobs { Job }
import ./plans { Compass, Place, Wish }
import ./rects { Rect }
import ./regions
import ./thinness { ThinKind }

pub fn text(job: Job, entries: [Entry], comparison: Comparison?) -> Text {
  var sections: List<Text> = [section("Layout", layout(job))]
  if comparison is some(both) {
    sections.push(section("Alignment", alignment(job.grants, both)))
  }

  sections.append([
    section("Starting lines", starting_lines(job, entries)),
    section("To buy", to_buy(job)),
    section("Slivers", slivers(job, entries)),
    section("Cut list", cuts(entries)),
  ])
  sections.join("\n")
}

fn section(title: Str, lines: [Text]) -> Text {
  "{title}\n" + lines.map(line => "  {line}\n").join("")
}

fn layout(job: Job) -> List<Text> {
  settings = job.settings
  style = match settings.stagger {
    :straight => "laid straight"
    :half => "staggered by half"
    :third => "staggered by a third"
  }

  (surface, field, tile) =
    (regions.area(job.floor.surface), regions.area(job.floor.field), job.tiling.area())
  oversize = if settings.oversize > 0 { ", oversize {settings.oversize} mm" } else { "" }
  var lines: List<Text> = [
    "{settings.tile.length}x{settings.tile.width} tiles, {style}, in rows that run {job.pattern.heading.text}.",
    "Joints {settings.joint} mm, wall gaps {settings.gap} mm, blade {settings.blade} mm{oversize}.",
    "Floor {surface.with_commas()} mm2 = tile {tile.with_commas()}"
      + " + joints {(field - tile).with_commas()} + gaps {(surface - field).with_commas()}.",
  ]
  for end in job.dead_ends {
    lines.push("Door {end.door.name} opens only into {end.opens_into.title()}.")
  }

  for wide in job.wide_gaps {
    lines.push("Tiles stop up to {wide.reading} mm from {landmark(wide.place, wide.side)}.")
  }

  lines
}

fn alignment(grants: [Grant], comparison: Comparison) -> List<Text> {
  var lines = grants.map(
    grant => granted(grant.wish) + if grant.off > 0 { ", {grant.off} mm off." } else { "." }
  )
  Comparison { aligned, free } = comparison
  lines.push(
    "Thin pieces: {aligned.thin_pieces.with_commas()}, or {free.thin_pieces.with_commas()} without"
      + " alignment. Boxes: {aligned.boxes.with_commas()}, or {free.boxes.with_commas()} without."
  )
  lines
}

fn granted(wish: Wish) -> Text {
  match wish {
    :center(middle, axis, anchor) =>
      "A {middle.name} is centered in {axis.name} on {anchor.title()}"
    :full(side, anchor) => "Tiles start full at the {side.name} side of {anchor.title()}"
    :laid(x, y) => "A tile's south-west corner is at {x},{y}"
  }
}

fn starting_lines(job: Job, entries: [Entry]) -> List<Text> {
  var lines =
    chalk_line("A", "y", job.start.east_west) + chalk_line("B", "x", job.start.north_south)
  if job.tiling.whole.is_empty() {
    lines.push("No whole tile fits. {first_piece(job, entries)}")
  } else {
    lines.push("Lay a whole tile north of line A and east of line B, with its edges on both.")
    if job.settings.stagger != :straight { lines.push(stagger(job)) }
  }

  lines
}

// The lines have to cross on the floor, so a piece that's notched at its south-west corner reaches
// west of line B.
fn first_piece(job: Job, entries: [Entry]) -> Text {
  entry = entries.first_where(entry => entry.cut.piece.shape.has(job.start.first))
    else panic("with no whole tile, the lines cross on a piece")
  overhang = job.start.north_south.at - entry.cut.piece.outer.west
  west_side = if overhang == 0 { "on line B" } else { "{overhang} mm west of line B" }
  "Lay piece {entry.number} with its south side on line A, and its west side {west_side}."
}

fn chalk_line(name: Str, axis: Str, line: Line) -> List<Text> {
  var lines: List<Text> = [
    "Line {name} runs {line.heading.text} for {line.length} mm, at {axis} = {line.at}.",
  ]
  for mark in line.marks {
    from = landmark(mark.landmark, mark.side)
    lines.push(
      "  Its {mark.end.name} end is {mark.distance} mm {mark.side.opposite.name} of {from}."
    )
  }

  lines
}

fn landmark(place: Place, side: Compass) -> Text {
  match place.kind {
    :room => "the {side.name} wall of {place.title()}"
    :door => "the {side.name} side of {place.title()}"
    :cabinet | :hidden => place.title()
  }
}

// How the rows after the first tile's are shifted.
fn stagger(job: Job) -> Text {
  shifts = job.pattern.shifts_from(job.start.first).map(shift => "{shift}").join(", ")
  match job.pattern.heading {
    :east_west => "Going north from line A, rows start {shifts} mm east of line B, and then repeat."
    :north_south =>
      "Going east from line B, rows start {shifts} mm north of line A, and then repeat."
  }
}

fn to_buy(job: Job) -> List<Text> {
  (order, box) = (job.order, job.settings.box)
  [
    "{order.boxes.with_noun("box", "boxes")} of {box}, for {order.needed.with_noun("tile")}"
      + " and {order.spares.with_noun("spare")} ({job.settings.spare}%).",
    "{job.tiling.whole.size.with_commas()} laid whole, and {job.stock.size.with_commas()}"
      + " cut into {job.tiling.pieces.size.with_noun("piece")}.",
  ]
}

fn slivers(job: Job, entries: [Entry]) -> List<Text> {
  limit = job.settings.sliver
  if not entries.any(entry => entry.thinness.is_thin()) {
    thinnest = entries.map(entry => entry.thinness.least_width).min() else return ["None."]
    return ["None under {limit} mm. The thinnest piece is {thinnest} mm."]
  }

  var lines = List<Text>()
  for kind in Sight.all.map(sight => ThinKind.sliver(sight)) + [ThinKind.neck] {
    numbers = entries.filter(entry => entry.thinness.has(kind)).map(entry => "{entry.number}")
    if not numbers.is_empty() {
      lines.push("Under {limit} mm, {thin_place(kind)}: no. {numbers.join(", ")}.")
    }
  }

  lines
}

fn thin_place(kind: ThinKind) -> Str {
  match kind {
    :sliver(sight) => sight.text
    :neck => "at a neck"
  }
}

fn cuts(entries: [Entry]) -> List<Text> {
  if entries.is_empty() { return ["Nothing needs cutting."] }

  heading: List<Text> = [
    "No.", "Room", "Lay at", "Size", "Factory", "Tile", "From", "Mark at", "Turn", "Notes",
  ]
  rows = [heading] + entries.map(entry => cut_row(entry))
  key: List<Text> = [
    "Sizes are east-west by north-south, and positions are of south-west corners. `Lay at` is on the",
    "plan, and `Size`, `Factory` and notches are of the piece as it's laid. Mark all of a tile's",
    "pieces first, with the uncut tile as it would lie on the floor: each is its `Size` at `Mark at`,",
    "unless a note says what size to mark. Turn a piece after it's cut. Right is clockwise.",
  ]
  key + unicode.format_table(rows, [:right]).lines().map(line => "{line}")
}

fn cut_row(entry: Entry) -> List<Text> {
  (cut, piece) = (entry.cut, entry.cut.piece)
  [
    "{entry.number}",
    entry.space,
    "{piece.outer.west},{piece.outer.south}",
    size(piece.outer),
    factory_sides(entry.factory),
    "{entry.tile_number}",
    if entry.offcut_of is some(earlier) { "offcut of {earlier}" } else { "new tile" },
    "{cut.blank.west},{cut.blank.south}",
    "{cut.turn.text}",
    notes(entry).join("; "),
  ]
}

fn size(rect: Rect) -> Text { "{rect.width()}x{rect.height()}" }

fn factory_sides(sides: Sides) -> Text {
  [(sides.north, "N"), (sides.east, "E"), (sides.south, "S"), (sides.west, "W")]
    .map(((is_needed, letter)) => if is_needed { letter } else { "-" })
    .join("")
}

fn notes(entry: Entry) -> List<Text> {
  (piece, blank) = (entry.cut.piece, entry.cut.blank)
  var found = List<Text>()

  // With oversize or a quarter turn, the piece's own size would be the wrong one to mark.
  if size(blank) != size(piece.outer) { found.push("mark {size(blank)}") }

  for short in entry.short_extras {
    found.push("only {short.extra} mm extra {short.heading.text}")
  }

  for notch in entry.notches {
    (x, y) = (notch.west - piece.outer.west, notch.south - piece.outer.south)
    found.push("notch {size(notch)} at {x},{y}")
  }

  if entry.has_closed_hole { found.push("closed hole, split it for a post") }

  for spot in entry.thinness.spots {
    found.push(match spot.kind {
      :sliver(_) => "sliver of {spot.width} mm"
      :neck => "neck of {spot.width} mm"
    })
  }

  found
}
