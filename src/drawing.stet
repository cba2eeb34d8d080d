// Draws a job as an SVG picture, with north at the top and one unit to a millimeter.
import markup
import ./cut_list { Entry }
import ./floors
import ./jobs { Job }
import ./rects { Rect }
import ./regions

table Paint | color: Str | text: Str {
  whole     | "#f1ece1"  | "whole"
  new_tile  | "#cfe0ee"  | "from a new tile"
  offcut    | "#c5e5c0"  | "from an offcut"
  sliver    | "#f5a48f"  | "sliver"
}

pub fn svg(job: Job, entries: [Entry]) -> Text {
  house = regions.bounds(job.floor.places.flat_map(place => place.region))
  font = max(house.width(), house.height()).ceil_div(55)
  page = Rect { ..house.grown(3 * font, 3 * font), south: house.south - 6 * font }
  page_width = max(page.width(), 46 * font)  // The key has to fit under a narrow house.

  var shapes: List<Html> = [
    filled([Rect { ..page, east: page.west + page_width }], "#fff"),
    filled(job.floor.surface, "#222"),
    filled(job.floor.field, "#8b867c"),
    filled(job.tiling.whole, Paint.whole.color),
  ]
  for entry in entries {
    shapes.push(filled(entry.cut.piece.shape, paint(entry).color))
  }

  shapes.push(joints(job))
  shapes.append(places(job, font))
  shapes.append(starting_lines(job, house, font))
  for entry in entries { shapes.push(number(entry, font)) }
  shapes.append(key(house.west, house.south - 4 * font, font))

  picture: Html = """
    <svg xmlns="http://www.w3.org/2000/svg" viewBox="{page.west} {-page.north} {page_width} {page.height()}" font-family="sans-serif" text-anchor="middle">{shapes}</svg>
    """
  "{picture.text()}\n"
}

fn paint(entry: Entry) -> Paint {
  if entry.thinness.is_thin() {
    :sliver
  } else if entry.offcut_of is none {
    :new_tile
  } else {
    :offcut
  }
}

fn path(region: [Rect]) -> Text {
  region
    .map(rect => "M{rect.west} {-rect.north}h{rect.width()}v{rect.height()}h{-rect.width()}z")
    .join("")
}

fn filled(region: [Rect], color: Str) -> Html { "<path d=\"{path(region)}\" fill=\"{color}\"/>\n" }

fn label(words: Str, x: Int, y: Int, font: Int, color: Str) -> Html {
  "<text x=\"{x}\" y=\"{-y}\" dy=\".35em\" font-size=\"{font}\" fill=\"{color}\">{words}</text>\n"
}

fn centered(words: Str, region: [Rect], font: Int, color: Str) -> Html {
  (x, y) = regions.middle(region)
  label(words, x, y, font, color)
}

// A number stays small beside its tile, so that a big floor can be read by zooming in.
fn number(entry: Entry, font: Int) -> Html {
  piece = entry.cut.piece
  size = min(font, min(piece.tile.width(), piece.tile.height()).ceil_div(3))
  centered("{entry.number}", piece.shape, size, "#111")
}

// A real joint is often less than a pixel wide, so each tile also gets a hairline.
fn joints(job: Job) -> Html {
  tiles = job.tiling.whole + job.tiling.pieces.map(piece => piece.tile)
  """
    <clipPath id="field"><path d="{path(job.floor.field)}"/></clipPath>
    <path d="{path(tiles)}" clip-path="url(#field)" fill="none" stroke="#8b867c" stroke-width=".6" vector-effect="non-scaling-stroke"/>
    """
}

fn places(job: Job, font: Int) -> List<Html> {
  var shapes = List<Html>()
  for place in job.floor.places {
    match place.kind {
      :cabinet => shapes.push(filled(place.region, "#c9b28f"))
      :hidden => shapes.push(filled(place.region, "#0002"))
      :room | :door => {}
    }
  }

  for place in job.floor.places {
    if place.kind == :door { continue }

    // A room's name goes on its open floor, if it has any.
    open = regions.subtract(place.region, floors.rects_of(job.floor.places, :cabinet))
    spot = if open.is_empty() { place.region } else { open }
    shapes.push(centered(place.name, spot, font, "#6b4a1b"))
  }

  shapes
}

fn starting_lines(job: Job, house: Rect, font: Int) -> List<Html> {
  (x, y, color) = (job.start.north_south.at, job.start.east_west.at, "#1546d2")
  ends = house.grown(font, font)
  [
    filled([job.start.first], "#1546d244"),
    """
      <path d="M{ends.west} {-y}H{ends.east}M{x} {-ends.north}V{-ends.south}" stroke="{color}" stroke-width="{font.ceil_div(8)}"/>
      """,
    label("A", ends.west - font, y, font * 3 / 2, color),
    label("B", x, ends.north + font, font * 3 / 2, color),
  ]
}

fn key(west: Int, south: Int, font: Int) -> List<Html> {
  var shapes = List<Html>()
  for index, each_paint in Paint.all {
    swatch = Rect.sized(west + 10 * font * index, south, 10 * font, 2 * font)
    shapes.push(filled([swatch], each_paint.color))
    shapes.push(centered(each_paint.text, [swatch], font, "#111"))
  }

  shapes
}
