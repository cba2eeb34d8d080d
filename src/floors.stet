// Joins a plan's rooms and doorways into one floor, and finds the part of it that's tiled.
import ./plans { Kind, Place, PlanError }
import ./rects { Rect }
import ./regions { cover, surrounds }

pub data Floor {
  places: List<Place>,
  surface: List<Rect>,  // The rooms and doorways, without the cabinets.
  field: List<Rect>,    // The surface without its wall gaps, which is all tiles and joints.
}

spec fn is_in(places: [Place], kind: Kind, x: Int, y: Int) -> Bool {
  any place in places { place.kind == kind and cover(place.region, x, y) > 0 }
}

// Whether the point is in a room or a doorway, and not under a cabinet.
pub spec fn is_floor(places: [Place], x: Int, y: Int) -> Bool {
  (is_in(places, :room, x, y) or is_in(places, :door, x, y)) and not is_in(places, :cabinet, x, y)
}

pub fn build(places: [Place], gap: Size) -> Floor {
  claim if succeeds { result.places == places }
  claim if succeeds {
    every x: Int, y: Int { cover(result.surface, x, y) == Int(is_floor(places, x, y)) }
  }

  claim if succeeds {
    every x: Int, y: Int {
      cover(result.field, x, y) == Int(surrounds(result.surface, x, y, gap))
    }
  }

  check_spaces(places)
  open = regions.union(space_rects(places))
  for place in places { check_fitting(place, open) }

  surface = regions.subtract(open, rects_of(places, :cabinet))
  Floor { places, surface, field: regions.inset(surface, gap) }
}

// The rectangles of every place of one kind.
pub fn rects_of(places: [Place], kind: Kind) -> List<Rect> {
  claim every x: Int, y: Int { (cover(result, x, y) > 0) == is_in(places, kind, x, y) }

  var rects = List<Rect>()
  for place in places {
    if place.kind == kind { rects.extend(place.region) }
  }

  rects
}

// The rectangles of every room, and then of every doorway.
pub fn space_rects(places: [Place]) -> List<Rect> {
  claim every x: Int, y: Int {
    (cover(result, x, y) > 0) == (is_in(places, :room, x, y) or is_in(places, :door, x, y))
  }

  rects_of(places, :room) + rects_of(places, :door)
}

// Rooms and doorways must not overlap, and must all be reachable from the first room. Either
// mistake is most likely a mistyped corner, which would spoil every cut near it.
fn check_spaces(places: [Place]) {
  first = places.first_where(place => place.kind == :room)
    else fail PlanError { line: none, message: "the plan needs a room" }
  spaces = places.filter(place => place.is_space())
  for i, space in spaces {
    if spaces[..i].first_where(other => regions.overlap(space.region, other.region))
        is some(other) {
      fail refusal(space, "overlaps {other.title()}")
    }
  }

  islands = regions.islands(spaces.flat_map(space => space.region))
  reached = islands.first_where(island => regions.overlap(island, first.region))
    else panic("every room is on an island")
  if spaces.first_where(space => not regions.overlap(space.region, reached)) is some(stray) {
    fail refusal(stray, "isn't connected to {first.title()}; a door must reach both its rooms")
  }
}

fn check_fitting(place: Place, open: [Rect]) {
  match place.kind {
    :room | :door => {}
    :cabinet => if not regions.subtract(place.region, open).is_empty() {
      fail refusal(place, "isn't wholly inside the rooms")
    }
    :hidden => if not regions.overlap(place.region, open) {
      fail refusal(place, "isn't in any room")
    }
  }
}

fn refusal(place: Place, reason: Str) -> PlanError {
  PlanError { line: place.line, message: "{place.title()} {reason}" }
}

// A door that opens into just one place. It's a threshold, or else it's mistyped a little short.
pub data DeadEnd { door: Place, opens_into: Place }

// In the plan's order.
pub fn Floor.dead_ends(self) -> List<DeadEnd> {
  var found = List<DeadEnd>()
  for place in @places {
    if place.kind == :door and @neighbors(place) is [only] {
      found.push(DeadEnd { door: place, opens_into: only })
    }
  }

  found
}

// The other rooms and doorways that share some length of this one's edge.
fn Floor.neighbors(self, space: Place) -> List<Place> {
  @places.filter(other => {
    other.is_space() and regions.adjoin(space.region, other.region) and other != space
  })
}

// The room or doorway that has this point, which has to be on the floor.
pub fn Floor.space_at(self, x: Int, y: Int) -> Place {
  @places.first_where(place => place.is_space() and regions.has(place.region, x, y))
    else panic("the point is on the floor")
}
