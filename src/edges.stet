// The edges of the tiled field, and how plainly each stretch of them is seen.
import ./floors { Floor, rects_of }
import ./patterns { Stripes }
import ./plans { Heading }
import ./rects { Rect }
import ./regions

// An edge this close to a doorway counts as being beside it.
const doorway_reach = 300

// A jamb is short, so it needs a large weight to count against the length of a wall.
pub table Sight | weight: Int | text: Str {
  doorway       | 200         | "in a doorway"
  beside_door   | 30          | "beside a doorway"
  facing_door   | 20          | "facing a doorway"
  wall          | 10          | "along a wall"
  cabinet       | 3           | "along a cabinet"
  hidden        | 1           | "out of sight"
}

// A stretch of edge that's met by going along x.
pub data Edge {
  strip: Rect,     // The last millimeter of the field.
  is_west: Bool,   // Whether the field lies to its east.
  clearance: Int,  // How far it is to the opposite edge.
  sight: Sight,
}

// How wide the nearest tile is, going in from this edge. It's none if there's only joint between
// here and the opposite edge.
pub fn Edge.tile_width(self, tiles: Stripes) -> Int? {
  claim (result else 0) == width_met(self, tiles.origin, tiles.size, tiles.pitch)

  lost = if @is_west { @strip.west - tiles.origin } else { tiles.origin + tiles.size - @strip.east }
  into_tile = lost.floor_mod(tiles.pitch)
  if into_tile < tiles.size { return min(tiles.size - into_tile, @clearance) }

  after_joint = @clearance - (tiles.pitch - into_tile)
  if after_joint > 0 { min(tiles.size, after_joint) } else { none }
}

// The same width for claims, with 0 for none.
pub spec fn width_met(edge: Edge, origin: Int, size: Int, pitch: Int) -> Int {
  // How far in from the edge the next joint ends.
  to_next_tile = if edge.is_west {
    pitch - (edge.strip.west - origin).floor_mod(pitch)
  } else {
    pitch - (origin + size - edge.strip.east).floor_mod(pitch)
  }

  to_joint = to_next_tile - (pitch - size)
  if to_joint > 0 {
    min(to_joint, edge.clearance)
  } else {
    max(min(edge.clearance - to_next_tile, size), 0)
  }
}

// The edges that are met by going in one direction, with x measured in that direction.
pub fn find(floor: Floor, heading: Heading, gap: Size, reach: Size = doorway_reach) -> List<Edge> {
  doors = facing(heading, rects_of(floor.places, :door))
  hidden = facing(heading, rects_of(floor.places, :hidden))
  cabinets = facing(heading, rects_of(floor.places, :cabinet)).map(rect => rect.grown(gap + 1, gap))
  in_doors = doors.map(door => door.grown(gap, gap))
  near_doors = doors.map(door => door.grown(reach, reach))

  var found = List<Edge>()
  for run in regions.runs(facing(heading, floor.field)) {
    // Someone who walks through a doorway is looking at the end of the runs that pass through it.
    views = doors
      .filter_map(door => door.intersection(run))
      .map(lane => Rect { ..lane, west: run.west, east: run.east })
    anywhere = [run]

    // The first zone that has a stretch decides how it's seen.
    zones: List<(Sight, [Rect])> = [
      (:hidden, hidden),
      (:doorway, in_doors),
      (:beside_door, near_doors),
      (:cabinet, cabinets),
      (:facing_door, views),
      (:wall, anywhere),
    ]
    for is_west in [true, false] {
      end = if is_west {
        Rect { ..run, east: run.west + 1 }
      } else {
        Rect { ..run, west: run.east - 1 }
      }

      var unsorted: List<Rect> = [end]
      for (sight, zone) in zones {
        rest = regions.subtract(unsorted, zone)
        for strip in regions.subtract(unsorted, rest) {
          found.push(Edge { strip, is_west, clearance: run.width(), sight })
        }

        unsorted = rest
      }
    }
  }

  found
}

fn facing(heading: Heading, region: [Rect]) -> List<Rect> {
  match heading {
    :east_west => copy region
    :north_south => regions.transposed(region)
  }
}
