// Chooses the first tile, and says how to snap the two lines that cross at its south-west corner.
import ./floors { Floor }
import ./plans { Compass, Heading, Place }
import ./rects { Rect }
import ./regions
import ./tilings { Tiling }

// One end of a line. It's `distance` from the nearest wall or cabinet, which lies to its `side`.
pub data Mark {
  end: Compass,
  x: Int,
  y: Int,
  side: Compass,
  distance: Int,
  landmark: Place,  // A cabinet, or else the room or doorway whose wall it is.
}

// `at` is the y of a line that runs east-west, and the x of one that runs north-south.
pub data Line { heading: Heading, at: Int, length: Int, marks: List<Mark> }

// `first` is a whole tile if the floor has one, and otherwise the southmost part of a piece.
pub data Start { first: Rect, east_west: Line, north_south: Line }

// The floor as a tape measure finds it, going each way.
type Tape { floor: read Floor, rows: List<Rect>, columns: List<Rect> }

// Long lines are the most accurate, and carry the pattern through doorways. So the first tile is
// the one with the longest pair, and of those, the one that's nearest to their middles.
pub fn start(floor: Floor, tiling: Tiling) -> Start {
  require not (tiling.whole.is_empty() and tiling.pieces.is_empty())
  claim result.north_south.at == result.first.west and result.east_west.at == result.first.south
  claim if tiling.whole.is_empty() {
    any piece in tiling.pieces { piece.shape.has(result.first) }
  } else {
    tiling.whole.has(result.first)
  }

  tape = Tape {
    floor,
    rows: regions.runs(floor.surface),
    columns: regions.north_south_runs(floor.surface),
  }

  first = tiling.whole.min_by(tile => tape.rank(tile))
    else tiling.pieces.max_by(piece => regions.area(piece.shape)).map(piece => piece.shape[0])
    else panic("there's a tile or a piece")

  (x, y) = (first.west, first.south)
  ((west, east), (south, north)) = (tape.west_east(x, y), tape.south_north(x, y))
  Start {
    first,
    east_west: Line {
      heading: :east_west,
      at: y,
      length: east - west,
      marks: [tape.mark(:west, west, y), tape.mark(:east, east - 1, y)],
    },
    north_south: Line {
      heading: :north_south,
      at: x,
      length: north - south,
      marks: [tape.mark(:south, x, south), tape.mark(:north, x, north - 1)],
    },
  }
}

fn Tape.rank(self, tile: Rect) -> (Int, Int, Int, Int) {
  (x, y) = (tile.west, tile.south)
  ((west, east), (south, north)) = (@west_east(x, y), @south_north(x, y))
  off_center = (2 * x - west - east).abs() + (2 * y - south - north).abs()
  (-(east - west + north - south), off_center, y, x)
}

// Where the open floor ends on each side of a point.
fn Tape.west_east(self, x: Int, y: Int) -> (Int, Int) {
  row = run_at(@rows, x, y)
  (row.west, row.east)
}

fn Tape.south_north(self, x: Int, y: Int) -> (Int, Int) {
  column = run_at(@columns, x, y)
  (column.south, column.north)
}

fn run_at(runs: [Rect], x: Int, y: Int) -> Rect {
  runs.first_where(run => run.has(x, y)) else panic("the point is on the floor")
}

// Measures at right angles to the line whose `end` is at this point.
fn Tape.mark(self, end: Compass, x: Int, y: Int) -> Mark {
  match end {
    :west | :east => {
      (south, north) = @south_north(x, y)
      if y - south <= north - y {
        Mark { end, x, y, side: :south, distance: y - south, landmark: @landmark(x, south, :south) }
      } else {
        Mark {
          end,
          x,
          y,
          side: :north,
          distance: north - y,
          landmark: @landmark(x, north - 1, :north),
        }
      }
    }
    :south | :north => {
      (west, east) = @west_east(x, y)
      if x - west <= east - x {
        Mark { end, x, y, side: :west, distance: x - west, landmark: @landmark(west, y, :west) }
      } else {
        Mark { end, x, y, side: :east, distance: east - x, landmark: @landmark(east - 1, y, :east) }
      }
    }
  }
}

// What stops the tape, given the last point of floor that it reaches.
fn Tape.landmark(self, x: Int, y: Int, side: Compass) -> Place {
  @floor.places.first_where(
    place => place.kind == :cabinet and regions.has(place.region, x + side.dx, y + side.dy)
  ) else @floor.space_at(x, y)
}
