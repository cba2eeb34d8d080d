// The edges of the tiled field, and how plainly each stretch of them is seen.
import ./floors { Floor, rects_of }
import ./patterns { Stripes }
import ./plans { Heading }
import ./rects { Rect }
import ./regions

// An edge this close to a doorway counts as being beside it.
const doorway_reach = 300

// A jamb is short, so it needs a large weight to count against the length of a wall.
pub table Sight | weight: Int | text: Str {
  doorway       | 200         | "in a doorway"
  beside_door   | 30          | "beside a doorway"
  facing_door   | 20          | "facing a doorway"
  wall          | 10          | "along a wall"
  cabinet       | 3           | "along a cabinet"
  hidden        | 1           | "out of sight"
}

// A stretch of edge that's met by going along x. One that's met by going north-south is transposed,
// so its strip's west side is the floor's south.
pub data Edge {
  strip: Rect,         // The last millimeter of the field.
  is_low_end: Bool,    // Whether the field lies toward greater x: east, or north if transposed.
  clearance: Int,      // How far it is to the opposite edge.
  plain_sight: Sight,  // How it would be seen with no hidden place.
  hidden_depth: Int,   // How far in from it the hidden places reach, with no break.
}

// The edges that are met by going each way.
pub data Perimeter { east_west: List<Edge>, north_south: List<Edge> }

// How it's seen if the far side of the piece there is this far in from it.
pub fn Edge.sight(self, far_side: Int) -> Sight {
  if far_side <= @hidden_depth { :hidden } else { @plain_sight }
}

// A tile as it's met from an edge. `far_side` is more than `width` if a joint comes first.
pub data Crossing { width: Int, far_side: Int }

// The nearest tile, going in from this edge. It's none if there's only joint between here and the
// opposite edge.
pub fn Edge.nearest_tile(self, tiles: Stripes) -> Crossing? {
  claim (result?.width else 0) == width_met(self, tiles.origin, tiles.size, tiles.pitch)

  lost = if @is_low_end {
    @strip.west - tiles.origin
  } else {
    tiles.origin + tiles.size - @strip.east
  }

  into_tile = lost.floor_mod(tiles.pitch)
  if into_tile < tiles.size {
    width = min(tiles.size - into_tile, @clearance)
    return Crossing { width, far_side: width }
  }

  joint = tiles.pitch - into_tile
  width = min(tiles.size, @clearance - joint)
  if width > 0 { Crossing { width, far_side: joint + width } } else { none }
}

// How far in from the edge the next joint ends.
spec fn joint_end(edge: Edge, origin: Int, size: Int, pitch: Int) -> Int {
  if edge.is_low_end {
    pitch - (edge.strip.west - origin).floor_mod(pitch)
  } else {
    pitch - (origin + size - edge.strip.east).floor_mod(pitch)
  }
}

// The nearest tile's width for claims, with 0 for none.
pub spec fn width_met(edge: Edge, origin: Int, size: Int, pitch: Int) -> Int {
  to_next_tile = joint_end(edge, origin, size, pitch)
  to_joint = to_next_tile - (pitch - size)
  if to_joint > 0 {
    min(to_joint, edge.clearance)
  } else {
    max(min(edge.clearance - to_next_tile, size), 0)
  }
}

// The edge's weight for claims. It's hidden if that tile is, along with any joint before it.
pub spec fn weight_met(edge: Edge, origin: Int, size: Int, pitch: Int) -> Int {
  to_next_tile = joint_end(edge, origin, size, pitch)
  joint_before = if to_next_tile <= pitch - size { to_next_tile } else { 0 }
  if joint_before + width_met(edge, origin, size, pitch) <= edge.hidden_depth {
    Sight.hidden.weight
  } else {
    edge.plain_sight.weight
  }
}

// The edges that are met by going in one direction, with x measured in that direction.
// Only tests pass `reach`, to scale a doorway's reach down to their tiny houses.
pub fn find(floor: Floor, heading: Heading, gap: Size, reach: Size = doorway_reach) -> List<Edge> {
  doors = facing(heading, rects_of(floor.places, :door))
  hidden = facing(heading, rects_of(floor.places, :hidden))
  cabinets = facing(heading, rects_of(floor.places, :cabinet)).map(rect => rect.grown(gap + 1, gap))
  in_doors = doors.map(door => door.grown(gap, gap))
  near_doors = doors.map(door => door.grown(reach, reach))

  var found = List<Edge>()
  for run in regions.runs(facing(heading, floor.field)) {
    // Someone who walks through a doorway is looking at the end of the runs that pass through it.
    views = doors
      .filter_map(door => door.intersection(run))
      .map(lane => Rect { ..lane, west: run.west, east: run.east })
    anywhere = [run]
    covered = regions.runs(regions.union(hidden.filter_map(place => place.intersection(run))))

    // The first zone that has a stretch decides how it's seen.
    zones: List<(Sight, [Rect])> = [
      (:doorway, in_doors),
      (:beside_door, near_doors),
      (:cabinet, cabinets),
      (:facing_door, views),
      (:wall, anywhere),
    ]
    for is_low_end in [true, false] {
      end = if is_low_end {
        Rect { ..run, east: run.west + 1 }
      } else {
        Rect { ..run, west: run.east - 1 }
      }

      var unsorted: List<Rect> = [end]
      for (plain_sight, zone) in zones {
        rest = regions.subtract(unsorted, zone)
        for (strip, hidden_depth) in by_depth(regions.subtract(unsorted, rest), covered) {
          found.push(Edge { strip, is_low_end, clearance: run.width(), plain_sight, hidden_depth })
        }

        unsorted = rest
      }
    }
  }

  found
}

// Splits strips at one end of a run by how far in from them it's hidden. `covered` is the hidden
// part of that run, cut into runs of its own.
fn by_depth(strips: [Rect], covered: [Rect]) -> List<(Rect, Int)> {
  var found = regions.subtract(strips, covered).map(strip => (strip, 0))
  for strip in strips {
    for band in covered {
      if strip.intersection(band) is some(part) { found.push((part, band.width())) }
    }
  }

  found
}

fn facing(heading: Heading, region: [Rect]) -> List<Rect> {
  match heading {
    :east_west => copy region
    :north_south => regions.transposed(region)
  }
}
