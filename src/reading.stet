// Reads a plan file, whose lines are each a keyword and its values. README.md has the format.
import ./outlines { Corner, OutlineError }
import ./plans {
  Alignment, Anchor, Axis, Compass, Grain, Heading, Kind, Middle, Place, Plan, PlanError, Settings,
  Spacing, Stagger, Tile, Wish,
}
import ./rects { Rect }
import ./regions

type Line { number: Int, keyword: Text, values: List<Text> }

const byte_order_mark = "\u{feff}"

const setting_keywords: List<Text> = [
  "tile", "joint", "box", "gap", "blade", "oversize", "spare", "sliver", "pattern", "rows", "grain",
]

const alignment_keywords: List<Text> = ["center", "full", "laid"]

pub fn read_plan(text: Str) -> Plan {
  var settings = Map<Text, Line>(), places = List<Place>(), alignments = List<Line>()
  for line in lines_of(text) {
    if Kind.from_name(line.keyword) is some(kind) {
      place = line.place(kind)
      if places.first_where(other => other.kind == kind and other.name == place.name)
          is some(twin) {
        fail line.error("{place.title()} is already on line {twin.line}")
      }

      places.push(place)
    } else if alignment_keywords.has(line.keyword) {
      alignments.push(line)  // Its place may be on a later line.
    } else if not setting_keywords.has(line.keyword) {
      known =
        (Kind.all.map(kind => "{kind.name}") + setting_keywords + alignment_keywords).join(", ")
      fail line.error("`{line.keyword}` isn't one of {known}")
    } else if settings.get(line.keyword) is some(twin) {
      fail line.error("{line.keyword} is already on line {twin.number}")
    } else {
      settings[line.keyword] = line
    }
  }

  Plan {
    settings: read_settings(settings),
    places,
    alignments: alignments.map(line => line.alignment(places)),
  }
}

// Whether a file is someone's plan, finished or not. One `room` line is enough, whatever else is
// wrong, and so are all the required settings if nothing is.
pub fn is_plan(contents: [u8]) -> Bool {
  for line in (contents.strip_prefix(byte_order_mark) else contents).split('\n') {
    if line.cut('#').0.words().first() is some(word) and word == Kind.room.name { return true }
  }

  text = contents.utf8() else return false
  _ = read_plan(text) catch _ { return false }
  true
}

// Leaves out comments, blank lines and the byte-order mark that some editors add.
fn lines_of(text: Str) -> List<Line> {
  var found = List<Line>()
  for index, line in text.trim_prefix(byte_order_mark).lines() {
    words = line.cut('#').0.words().map(word => "{word}")
    keyword = words.first() else continue
    found.push(Line { number: index + 1, keyword, values: copy words[1..] })
  }

  found
}

fn read_settings(lines: Map<Text, Line>) -> Settings {
  tile = required(lines, "tile", "600x300").tile()
  var settings = Settings {
    tile,
    joint: required(lines, "joint", "3").amount(0, plans.max_tile_side),
    box: required(lines, "box", "8").amount(1, Int.max_value()),
    sliver: if lines.get("sliver") is some(line) {
      line.amount(0, tile.width)
    } else {
      tile.width / 3
    },
  }

  if lines.get("gap") is some(line) { settings.gap = line.amount(0, plans.max_tile_side) }
  if lines.get("blade") is some(line) { settings.blade = line.amount(0, plans.max_tile_side) }
  if lines.get("oversize") is some(line) { settings.oversize = line.amount(0, 100) }
  if lines.get("spare") is some(line) { settings.spare = line.amount(0, 100) }
  if lines.get("pattern") is some(line) {
    settings.stagger = line.choice(Stagger.all, s => "{s.name}")
  }

  if lines.get("rows") is some(line) {
    settings.heading = line.choice(Heading.all, h => "{h.text}")
  }

  if lines.get("grain") is some(line) { settings.grain = line.choice(Grain.all, g => "{g.text}") }

  settings
}

fn required(lines: Map<Text, Line>, keyword: Str, example: Str) -> Line {
  lines.get(keyword) else fail PlanError {
    line: none,
    message: "the plan needs a line such as `{keyword} {example}`",
  }
}

fn Line.error(self, message: Str) -> PlanError { PlanError { line: @number, message } }

fn Line.only_value(self) -> Str {
  if @values.size != 1 {
    fail @error("{@keyword} takes one value, with no spaces or unit")
  }

  @values[0]
}

fn Line.whole_number(self, word: Str, low: Int, high: Int) -> Int {
  claim if succeeds { low <= result <= high }

  if word.to_int() is some(number) and low <= number <= high { return number }

  range = if high == Int.max_value() { "of at least {low}" } else { "from {low} to {high}" }
  fail @error("expected a whole number {range}, but found `{word}`")
}

fn Line.amount(self, low: Int, high: Int) -> Int { @whole_number(@only_value(), low, high) }

fn Line.choice<T: Copy>(self, choices: [T], spelling: fn(T) -> Text) -> T {
  word = @only_value()
  choices.first_where(choice => spelling(choice) == word)
    else fail @error("{@keyword} is one of {choices.map(choice => spelling(choice)).join(", ")}")
}

fn Line.dimensions(self, word: Str, limit: Int) -> (Int, Int) {
  (first, some(second)) =
    word.cut('x') else fail @error("expected a size such as 600x300, but found `{word}`")
  (@whole_number(first, 1, limit), @whole_number(second, 1, limit))
}

// Shops list a tile's sides in either order.
fn Line.tile(self) -> Tile {
  (a, b) = @dimensions(@only_value(), plans.max_tile_side)
  Tile { length: max(a, b), width: min(a, b) }
}

fn Line.corner(self, word: Str) -> Corner {
  (x, some(y)) =
    word.cut(',') else fail @error("expected a corner such as 0,2400, but found `{word}`")
  limit = plans.max_distance
  Corner { x: @whole_number(x, -limit, limit), y: @whole_number(y, -limit, limit) }
}

fn Line.place(self, kind: Kind) -> Place {
  if @values.size < 3 or @values[0].contains(",") {
    fail @error("expected `{@keyword} NAME X,Y WIDTHxHEIGHT`, or a name and then each corner")
  }

  // The drawing is XML, which can't hold the last two of these, even escaped.
  if @values[0].chars.any(c => c.is_unsafe_to_print() or c is '\u{fffe}' | '\u{ffff}') {
    fail @error("a name can't have control characters")
  }

  Place { kind, name: @values[0], region: @shape(@values[1..]), line: @number }
}

fn Line.shape(self, words: [Text]) -> List<Rect> {
  if words is [south_west, size] {
    corner = @corner(south_west)
    (width, height) = @dimensions(size, plans.max_distance)
    return [Rect.sized(corner.x, corner.y, width, height)]
  }

  corners = words.map(word => @corner(word))
  outlines.fill(corners) catch problem { fail @error(describe(problem)) }
}

fn Line.alignment(self, places: [Place]) -> Alignment {
  match @keyword {
    "center" => @center(places)
    "full" => @full(places)
    else => @laid()
  }
}

fn Line.center(self, places: [Place]) -> Alignment {
  usage = "`center tile|joint|either x|y room|door|cabinet NAME`, which may end with `within N`"
  if @values is [first, second, kind, name, ..]
      and Middle.from_name(first) is some(middle)
      and Axis.from_name(second) is some(axis)
      and @tolerance(@values[4..]) is some(tolerance) {
    wish: Wish = :center(middle, axis, @anchor(kind, name, places))
    return Alignment { wish, tolerance, line: @number }
  }

  fail @error("expected {usage}")
}

fn Line.full(self, places: [Place]) -> Alignment {
  if @values is [word, kind, name] and Compass.from_name(word) is some(side) {
    return Alignment { wish: :full(side, @anchor(kind, name, places)), line: @number }
  }

  fail @error("expected `full north|east|south|west room|door|cabinet NAME`")
}

fn Line.laid(self) -> Alignment {
  if @values is [point, ..] and @tolerance(@values[1..]) is some(tolerance) {
    corner = @corner(point)
    return Alignment { wish: :laid(corner.x, corner.y), tolerance, line: @number }
  }

  fail @error("expected `laid X,Y`, which may end with `within N`")
}

// It's none if the line's last words are anything but `within N`, or nothing.
fn Line.tolerance(self, words: [Text]) -> Spacing? {
  match words {
    [] => 0
    ["within", number] => @whole_number(number, 0, plans.max_tile_side)
    else => none
  }
}

fn Line.anchor(self, word: Str, name: Str, places: [Place]) -> Anchor {
  kind = Kind.from_name(word)
  if kind is none or kind == :hidden {
    fail @error("expected room, door or cabinet, but found `{word}`")
  }

  place = places.first_where(place => place.kind == kind and place.name == name)
    else fail @error("the plan has no {word} {name}")
  Anchor { kind: place.kind, name, outer: regions.bounds(place.region) }
}

fn describe(problem: OutlineError) -> Text {
  match problem {
    :too_few_corners => "an outline needs at least four corners"
    :slanted(from, to) => "the side from {from.x},{from.y} to {to.x},{to.y} isn't square"
    :crosses_itself(at) => "the outline meets itself at {at.x},{at.y}"
  }
}
