// Generated alignments for the tiny houses, and a model that judges them a tile at a time.
import ./floor_model { row_shift }
import ./houses { House, Several }
import ./patterns { Pattern }
import ./plans { Alignment, Anchor, Axis, Compass, Middle, Plan, Wish }
import ./rects { Rect }
import ./regions

pub type Coordinate = Int where -40 <= it <= 40

// An alignment that any house can have, since `place` counts round its rooms, doors and cabinets.
pub type Request =
  | center(middle: Middle, axis: Axis, place: Several, tolerance: Several)
  | full(side: Compass, place: Several)
  | laid(x: Coordinate, y: Coordinate, tolerance: Several)

pub type Requests = List<Request> where it.size <= 4

fn anchor_in(house: House, number: Several) -> Anchor {
  places = house.plan().places.filter(place => place.kind != :hidden)
  place = places[number % places.size]
  Anchor { kind: place.kind, name: place.name, outer: regions.bounds(place.region) }
}

pub fn Request.alignment(self, house: House, line: Int) -> Alignment {
  match self {
    :center(middle, axis, place, tolerance) => Alignment {
      wish: :center(middle, axis, anchor_in(house, place)),
      tolerance,
      line,
    }
    :full(side, place) => Alignment { wish: :full(side, anchor_in(house, place)), line }
    :laid(x, y, tolerance) => Alignment { wish: :laid(x, y), tolerance, line }
  }
}

// They follow the house's own lines in a plan.
pub fn alignments_for(house: House, requests: Requests) -> List<Alignment> {
  first_line = house.text().lines().size + 1
  List.filled_by(requests.size, i => requests[i].alignment(house, first_line + i))
}

// The house's plan as someone would write it, with these alignments last.
pub fn text_with(house: House, alignments: [Alignment]) -> Text {
  var text = house.text()
  for alignment in alignments {
    text.add(match alignment.wish {
      :center(middle, axis, on) => "\ncenter {middle.name} {axis.name} {on.kind.name} {on.name}"
      :full(side, on) => "\nfull {side.name} {on.kind.name} {on.name}"
      :laid(x, y) => "\nlaid {x},{y}"
    })

    if alignment.tolerance > 0 { text.add(" within {alignment.tolerance}") }
  }

  text
}

// The tiles of the endless pattern that are within `count` rows and columns of a point.
fn tiles_around(pattern: Pattern, x: Int, y: Int, count: Int) -> List<Rect> {
  (along, across) = if pattern.heading == :east_west { (x, y) } else { (y, x) }
  (length, width, joint) = (pattern.tile.length, pattern.tile.width, pattern.joint)
  middle_row = (across - pattern.across).floor_div(width + joint)
  var found = List<Rect>()
  for row in middle_row - count..=middle_row + count {
    start = pattern.along + row_shift(pattern, row)
    middle_column = (along - start).floor_div(length + joint)
    for column in middle_column - count..=middle_column + count {
      (u, v) = (start + column * (length + joint), pattern.across + row * (width + joint))
      tile = Rect.sized(u, v, length, width)
      found.push(if pattern.heading == :east_west { tile } else { tile.transposed() })
    }
  }

  found
}

// The tiles around `at`, on a line that goes along the axis through the middle of the place. The
// joint to a tile's north or east counts as part of it.
fn tiles_met(pattern: Pattern, place: Rect, axis: Axis, at: Int) -> List<Rect> {
  (x, y) = ((place.west + place.east).floor_div(2), (place.south + place.north).floor_div(2))
  is_along_rows = (axis == :x) == (pattern.heading == :east_west)
  joint = pattern.joint
  if axis == :x {
    tiles_around(pattern, at, y, 2).filter(t => not is_along_rows or t.south <= y < t.north + joint)
  } else {
    tiles_around(pattern, x, at, 2).filter(t => not is_along_rows or t.west <= x < t.east + joint)
  }
}

fn sides(rect: Rect, axis: Axis) -> (Int, Int) {
  if axis == :x { (rect.west, rect.east) } else { (rect.south, rect.north) }
}

fn center_distances(middle: Middle, axis: Axis, place: Rect, pattern: Pattern) -> List<Int> {
  (low, high) = sides(place, axis)
  var found = List<Int>()
  for tile in tiles_met(pattern, place, axis, (low + high) / 2) {
    (start, end) = sides(tile, axis)
    if middle != :joint { found.push((start + end - low - high).abs() / 2) }
    if middle != :tile {
      found.push((end + end + pattern.joint - low - high).abs() / 2)
    }
  }

  found
}

fn full_distances(side: Compass, anchor: Anchor, pattern: Pattern, gap: Int) -> List<Int> {
  Rect { west, south, east, north } = anchor.outer

  // Where a tile's side has to be, and which side of the tile that is.
  (at, edge) = match (anchor.kind, side) {
    (:cabinet, :north) => (north + gap, Compass.south)
    (:cabinet, :east) => (east + gap, Compass.west)
    (:cabinet, :south) => (south - gap, Compass.north)
    (:cabinet, :west) => (west - gap, Compass.east)
    (_, :north) => (north - gap, Compass.north)
    (_, :east) => (east - gap, Compass.east)
    (_, :south) => (south + gap, Compass.south)
    (_, :west) => (west + gap, Compass.west)
  }

  tiles_met(pattern, anchor.outer, if side.dx == 0 { :y } else { :x }, at).map(tile => match edge {
    :north => (tile.north - at).abs()
    :east => (tile.east - at).abs()
    :south => (tile.south - at).abs()
    :west => (tile.west - at).abs()
  })
}

pub fn slow_distance(wish: Wish, pattern: Pattern, gap: Int) -> Int {
  distances = match wish {
    :center(middle, axis, anchor) => center_distances(middle, axis, anchor.outer, pattern)
    :full(side, anchor) => full_distances(side, anchor, pattern, gap)
    :laid(x, y) =>
      tiles_around(pattern, x, y, 4).map(tile => max((tile.west - x).abs(), (tile.south - y).abs()))
  }

  distances.min() else panic("the pattern is endless")
}

// How many of the alignments a position keeps, before the first that it breaks.
pub fn slow_kept(alignments: [Alignment], pattern: Pattern, gap: Int) -> Int {
  alignments.find_where(each => slow_distance(each.wish, pattern, gap) > each.tolerance)
    else alignments.size
}

// The plan with a tile's corner fixed, which can put its pattern anywhere.
pub fn laid_at(plan: Plan, x: Int, y: Int) -> Plan {
  Plan { ..plan, alignments: [Alignment { wish: :laid(x, y), line: 99 }] }
}
