// Tiny generated houses, small enough for a test to visit every millimeter.
import ./floors { Floor }
import ./patterns { Pattern }
import ./plans { Grain, Heading, Kind, Oversize, Percent, Place, Plan, Settings, Stagger, Tile }
import ./rects { Rect }

pub type Few = Int where 0 <= it <= 2
pub type Several = Int where 0 <= it <= 7
pub type Wall = Int where 0 <= it <= 3
pub type TileWidth = Int where 2 <= it <= 16

// Two rooms side by side, with a cabinet in the first and a hidden place in the second. Every house
// is a valid plan, with some floor to tile.
pub data House {
  west_room: (Several, Several),
  east_room: (Several, Several),
  missing_corner: (Several, Several)?,  // This makes the west room an L.
  alcove: (Several, Several, Few)?,     // A third room, which adjoins the west one.
  wall: Wall,                           // With 0, the rooms adjoin, with no doors between them.
  door: (Several, Several),
  second_door: (Few, Several)?,
  threshold: (Few, Several, Few)?,
  cabinet: (Several, Several, Few, Few)?,
  hidden: (Several, Several)?,
  is_on_its_side: Bool,
  tile: (TileWidth, Few),  // The widest are too large to be laid whole.
  joint: Few,
  gap: Few,
  blade: Few,
  sliver: Several,
  box: Several,
  spare: Percent,
  stagger: Stagger,
  heading: Heading?,
  grain: Grain,
}

// Every house is within this distance of 0,0.
pub const reach = 24

// A place is a rectangle, which may lack its north-west corner.
data Sketch { kind: Kind, rect: Rect, missing: (Int, Int)? = none }

fn House.sketches(self) -> List<Sketch> {
  west = Rect { west: -10 - @west_room.0, south: -4, east: 0, north: 10 + @west_room.1 }
  east = Rect.sized(@wall, -@east_room.1, 4 * max(@gap, 1) + @east_room.0, 10 + @east_room.1)
  missing = @missing_corner.map(((w, h)) => (w + 1, min(h + 1, west.north - 6)))
  var found: List<Sketch> = [
    Sketch { kind: :room, rect: west, missing },
    Sketch { kind: :room, rect: east },
  ]
  if @alcove is some((x, w, h)) {
    rect = Rect { west: x - 10, south: -5 - 3 * h, east: min(x - 9 + w, 0), north: -4 }
    found.push(Sketch { kind: :room, rect })
  }

  if @wall > 0 {
    rect = Rect { west: 0, south: @door.0, east: @wall, north: min(@door.0 + 3 + @door.1, 10) }
    found.push(Sketch { kind: :door, rect })
    if @second_door is some((y, h)) {
      below = Rect { ..rect, south: y - 4, north: min(y - 3 + h, rect.south) }
      found.push(Sketch { kind: :door, rect: below })
    }
  }

  if @threshold is some((x, w, h)) {
    rect = Rect.sized(east.west + x, east.south - h - 1, w + 1, h + 1)
    found.push(Sketch { kind: :door, rect })
  }

  if @cabinet is some((x, y, w, h)) {
    found.push(Sketch { kind: :cabinet, rect: Rect.sized(x - 10, y - 4, w + 1, h + 1) })
  }

  if @hidden is some((y, h)) {
    found.push(Sketch { kind: :hidden, rect: Rect.sized(east.west + 2, y, 9, h + 1) })
  }

  found
}

fn Sketch.region(self) -> List<Rect> {
  (w, h) = @missing else return [@rect]
  [
    Rect { ..@rect, north: @rect.north - h },
    Rect { ..@rect, west: @rect.west + w, south: @rect.north - h },
  ]
}

pub fn House.plan(self) -> Plan {
  var places = List<Place>()
  for index, sketch in @sketches() {
    region = sketch.region().map(rect => if @is_on_its_side { rect.transposed() } else { rect })
    places.push(Place { kind: sketch.kind, name: "p{index}", region, line: index + 1 })
  }

  width = @tile.0
  settings = Settings {
    tile: Tile { length: width + 2 * @tile.1, width },
    joint: @joint,
    box: @box + 1,
    sliver: min(@sliver, width),
    gap: @gap,
    blade: @blade,
    spare: @spare,
    stagger: @stagger,
    heading: @heading,
    grain: @grain,
  }

  Plan { settings, places }
}

// The plan as someone would write it.
pub fn House.text(self) -> Text {
  var lines = List<Text>()
  for index, sketch in @sketches() {
    Rect { west, south, east, north } = sketch.rect
    shape = if sketch.missing is some((w, h)) {
      corners = [(west, south), (east, south), (east, north)]
      notch = [(west + w, north), (west + w, north - h), (west, north - h)]
      (corners[..] + notch).map(((x, y)) => @both(x, ",", y)).join(" ")
    } else {
      "{@both(west, ",", south)} {@both(east - west, "x", north - south)}"
    }

    lines.push("{sketch.kind.name} p{index} {shape}")
  }

  Settings { tile, joint, box, sliver, gap, blade, spare, .. } = @plan().settings
  lines.push("tile {@both(tile.length, "x", tile.width)}\njoint {joint}\nbox {box}")
  lines.push("sliver {sliver}\ngap {gap}\nblade {blade}\nspare {spare}")
  lines.push("pattern {@stagger.name}\ngrain {@grain.name.replace("_", "-")}")
  if @heading is some(heading) { lines.push("rows {heading.name.replace("_", "-")}") }
  lines.join("\n")
}

fn House.both(self, x: Int, separator: Str, y: Int) -> Text {
  if @is_on_its_side { "{y}{separator}{x}" } else { "{x}{separator}{y}" }
}

pub fn House.floor(self) -> Floor { floors.build(@plan().places, @plan().settings.gap) }

pub fn House.pattern(self, heading: Heading, along: Int, across: Int) -> Pattern {
  Settings { tile, joint, stagger, .. } = @plan().settings
  Pattern { tile, joint, stagger, heading, along, across }
}

pub type Posts = List<(Several, Several, Few, Few)> where it.size <= 3

// One room, with cabinets that reach toward each other from two opposite corners, and small ones
// near its middle. They may touch or overlap, so its pieces have many notches, and some have holes.
pub data Pantry {
  south_cabinet: (Several, Several),
  north_cabinet: (Several, Several),
  posts: Posts,
  is_mirrored: Bool,
  tile: TileWidth,
  joint: Wall,
  has_gap: Bool,
  sliver: Several,
  stagger: Stagger,
}

pub fn Pantry.plan(self) -> Plan {
  room = Rect.sized(-10, -10, 20, 20)
  corners: List<Rect> = [
    Rect { ..room, east: 1 - @south_cabinet.0, north: 1 - @south_cabinet.1 },
    Rect { ..room, west: @north_cabinet.0, south: @north_cabinet.1 },
  ]
  posts = @posts.map(((x, y, w, h)) => Rect.sized(x - 4, y - 4, w + 1, h + 1))
  var places: List<Place> = [Place { kind: :room, name: "pantry", region: [room], line: 1 }]
  for index, rect in corners + posts {
    placed = if @is_mirrored { Rect { ..rect, west: -rect.east, east: -rect.west } } else { rect }
    places.push(Place { kind: :cabinet, name: "c{index}", region: [placed], line: index + 2 })
  }

  settings = Settings {
    tile: Tile { length: 24 - @tile, width: 24 - @tile },
    joint: @joint,
    box: 1,
    sliver: @sliver,
    gap: Int(@has_gap),
    stagger: @stagger,
  }

  Plan { settings, places }
}

pub fn with_oversize(plan: Plan, oversize: Oversize) -> Plan {
  Plan { ..plan, settings: Settings { ..plan.settings, oversize } }
}

pub type Offset = Int where -18 <= it <= 12
pub type Span = Int where 1 <= it <= 24
pub type Rugs = List<(Offset, Offset, Span, Span)> where it.size <= 4

// Adds hidden places, which may touch or overlap. A plan can't have one that misses the rooms.
pub fn with_rugs(plan: Plan, rugs: Rugs) -> Plan {
  var places = plan.places
  for index, (x, y, width, height) in rugs {
    rug = Rect.sized(x, y, width, height)
    if plan.places.any(place => place.kind == :room and place.region.any(r => r.overlaps(rug))) {
      places.push(Place { kind: :hidden, name: "rug{index}", region: [rug], line: places.size + 1 })
    }
  }

  Plan { ..plan, places }
}
