// Finds where a joint lies along a wall or a cabinet, and so widens the gap there.
import ./floors { Floor, rects_of, space_rects }
import ./patterns { Pattern }
import ./plans { Compass, Place }
import ./rects { Rect }
import ./regions

// `reading` is the farthest that tiles stop from the place, which lies to their `side`.
pub data WideGap { place: Place, side: Compass, reading: Int }

// In the plan's order. A room or a doorway may have one for each side, and a cabinet one in all.
pub fn widened(floor: Floor, pattern: Pattern, gap: Size) -> List<WideGap> {
  rows = regions.runs(floor.field)
  columns = regions.north_south_runs(floor.field)

  var found = List<WideGap>()
  for index, place in floor.places {
    var sides = List<WideGap>()
    for side in Compass.all {
      runs = if side is :east | :west { rows } else { columns }
      tapes = feet(floor.places, index, side)
      reading = tapes.flat_map(foot => readings(foot, side, runs, pattern, gap)).max() else continue
      if reading > gap { sides.push(WideGap { place, side, reading }) }
    }

    if place.kind != :cabinet {
      found.append(sides)
    } else if sides.max_by(each => each.reading) is some(widest) {
      found.push(widest)
    }
  }

  found
}

// The strips, a millimeter wide, that have this place's wall or face just to their `side`. Where
// cabinets overlap, the face is the first one's, as it is for the starting lines.
fn feet(places: [Place], index: Size, side: Compass) -> List<Rect> {
  place = places[index]
  match place.kind {
    :room | :door => regions.subtract(place.region, stepped_back(space_rects(places), side))
    :cabinet => {
      earlier = stepped_back(rects_of(places[..index], :cabinet), side)
      regions.subtract(stepped_back(place.region, side), place.region + earlier)
    }
    :hidden => []
  }
}

// The points that have the region just to their `side`.
fn stepped_back(region: [Rect], side: Compass) -> List<Rect> {
  region.map(rect => rect.moved(-side.dx, -side.dy))
}

// How far it is from the wall at this foot to each tile that's no more than a joint beyond the gap.
// `runs` is the field, cut in the tape's direction.
fn readings(foot: Rect, side: Compass, runs: [Rect], pattern: Pattern, gap: Size) -> List<Int> {
  length = gap + pattern.joint
  tape = regions.bounds([foot, foot.moved(-side.dx * length, -side.dy * length)])

  // A run that starts any farther off is reached along another wall's gap, and not across this one.
  crossed =
    runs.filter(run => distance(foot, side, run) == gap).filter_map(run => run.intersection(tape))
  pattern.tiled_parts(crossed).map(part => distance(foot, side, part))
}

// From the wall at this foot to the near side of the rectangle.
fn distance(foot: Rect, side: Compass, rect: Rect) -> Int {
  match side {
    :north => foot.north - rect.north
    :east => foot.east - rect.east
    :south => rect.south - foot.south
    :west => rect.west - foot.west
  }
}
