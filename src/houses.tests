// Tiny generated houses, small enough for a test to visit every millimeter.
import ./floors { Floor }
import ./patterns { Pattern }
import ./plans { Grain, Heading, Kind, Place, Plan, Settings, Stagger, Tile }
import ./rects { Rect }

pub type Few = Int where 0 <= it <= 2
pub type Several = Int where 0 <= it <= 7

// Two rooms with a doorway between them, a cabinet in the first and a hidden place in the second.
pub data House {
  west_room: (Several, Several),
  east_room: (Several, Several),
  wall: Few,
  door: (Several, Several),
  cabinet: (Several, Several, Few, Few)?,
  hidden: (Several, Several)?,
  is_on_its_side: Bool,
  tile: (Several, Few),
  joint: Few,
  has_gap: Bool,
  blade: Few,
  sliver: Several,
  stagger: Stagger,
  grain: Grain,
}

// Every house is within this distance of 0,0.
pub const reach = 24

pub fn House.plan(self) -> Plan {
  east = @wall + 1
  var rects: List<(Kind, Rect)> = [
    (:room, Rect { west: -10 - @west_room.0, south: -4, east: 0, north: 10 + @west_room.1 }),
    (:room, Rect { west: east, south: -@east_room.1, east: east + 4 + @east_room.0, north: 10 }),
    (:door, Rect { west: 0, south: @door.0, east, north: min(@door.0 + 3 + @door.1, 10) }),
  ]
  if @cabinet is some((x, y, w, h)) {
    rects.push((:cabinet, Rect.sized(x - 10, y - 4, w + 1, h + 1)))
  }

  if @hidden is some((y, h)) { rects.push((:hidden, Rect.sized(east + 2, y, 9, h + 1))) }

  places = List.filled_by(rects.size, line => {
    (kind, rect) = rects[line]
    Place {
      kind,
      name: "p{line}",
      region: [if @is_on_its_side { rect.transposed() } else { rect }],
      line,
    }
  })

  width = 2 + @tile.0
  settings = Settings {
    tile: Tile { length: width + 2 * @tile.1, width },
    joint: @joint,
    box: 8,
    sliver: min(@sliver, width),
    gap: Int(@has_gap),
    blade: @blade,
    stagger: @stagger,
    grain: @grain,
  }

  Plan { settings, places }
}

pub fn House.floor(self) -> Floor { floors.build(@plan().places, @plan().settings.gap) }

pub fn House.pattern(self, heading: Heading, along: Int, across: Int) -> Pattern {
  Settings { tile, joint, stagger, .. } = @plan().settings
  Pattern { tile, joint, stagger, heading, along, across }
}

// The rest is a model of the floor, a point at a time, which uses none of the program's geometry.

pub fn is_in(plan: Plan, kind: Kind, x: Int, y: Int) -> Bool {
  plan.places.any(
    place => place.kind == kind
      and place.region.any(rect => rect.west <= x < rect.east and rect.south <= y < rect.north)
  )
}

pub fn is_floor(plan: Plan, x: Int, y: Int) -> Bool {
  (is_in(plan, :room, x, y) or is_in(plan, :door, x, y)) and not is_in(plan, :cabinet, x, y)
}

pub fn is_field(plan: Plan, x: Int, y: Int) -> Bool {
  gap = plan.settings.gap
  for u in x - gap..=x + gap {
    for v in y - gap..=y + gap {
      if not is_floor(plan, u, v) { return false }
    }
  }

  true
}

// The row and column of the tile at this point, or none in a joint.
pub fn tile_number(pattern: Pattern, x: Int, y: Int) -> (Int, Int)? {
  (along, across) = if pattern.heading == :east_west { (x, y) } else { (y, x) }
  (pitch, row_pitch) = (pattern.tile.length + pattern.joint, pattern.tile.width + pattern.joint)
  row = (across - pattern.across).floor_div(row_pitch)
  shift = match pattern.stagger {
    :straight => 0
    :half => [0, pitch / 2][row.floor_mod(2)]
    :third => [0, pitch / 3, 2 * pitch / 3][row.floor_mod(3)]
  }

  if (across - pattern.across).floor_mod(row_pitch) >= pattern.tile.width { return none }
  if (along - pattern.along - shift).floor_mod(pitch) >= pattern.tile.length { return none }

  (row, (along - pattern.along - shift).floor_div(pitch))
}
