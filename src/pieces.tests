import ./cutting
import ./floor_model { is_field, tile_number }
import ./houses { House, Several, reach }
import ./plans { Heading, Tile }

const squares = Pattern {
  tile: Tile { length: 100, width: 100 },
  joint: 2,
  stagger: :straight,
  heading: :east_west,
  along: 0,
  across: 0,
}

test "a tile that lies over a seam in the field is still whole" {
  tiling = lay(squares, [Rect.sized(0, 0, 40, 100), Rect.sized(40, 0, 100, 100)])
  expect tiling.whole == [Rect.sized(0, 0, 100, 100)]
  expect tiling.pieces.map(piece => piece.shape) == [[Rect.sized(102, 0, 38, 100)]]
}

test "a corner notches a tile, and a wall right across splits it" {
  tile = [Rect.sized(0, 0, 100, 100)]
  notch = Rect.sized(30, 12, 70, 88)
  notched = lay(squares, regions.subtract(tile, [notch])).pieces
  expect notched.map(piece => (piece.notches(), piece.thinnest())) == [([notch], 12)]

  split = lay(squares, regions.subtract(tile, [Rect.sized(30, 0, 50, 100)])).pieces
  expect split.map(piece => piece.thinnest()) == [30, 20]
}

// The necks of what's left of one tile.
fn necks_without(notches: [Rect]) -> List<Int?> {
  lay(squares, regions.subtract([Rect.sized(0, 0, 100, 100)], notches)).pieces
    .map(piece => piece.neck())
}

test "a neck lies between corners that point opposite ways, and is rounded down" {
  south_west = Rect.sized(0, 0, 40, 40)
  expect necks_without([south_west, Rect.sized(47, 47, 53, 53)]) == [9]
  expect necks_without([Rect.sized(60, 0, 40, 40), Rect.sized(0, 44, 57, 56)]) == [5]
  expect necks_without([south_west, Rect.sized(47, 40, 53, 60)]) == [7]
  expect necks_without([south_west, Rect.sized(70, 0, 30, 45)]) == [none]
}

test "a neck only counts if it's thinner than the piece is square across" {
  south_west = Rect.sized(0, 0, 40, 40)
  expect necks_without([south_west, Rect.sized(64, 72, 36, 28)]) == [40]
  expect necks_without([south_west, Rect.sized(40, 45, 55, 55)]) == [none]
  expect necks_without([south_west, Rect.sized(40, 45, 54, 55)]) == [5]
}

test "notches that meet at a point leave no neck there" {
  expect necks_without([Rect.sized(0, 0, 40, 40), Rect.sized(40, 40, 60, 60)]) == [none, none]
  expect necks_without([Rect.sized(0, 0, 40, 40), Rect.sized(40, 40, 20, 20)]) == [none]
}

fn holes_without(notches: [Rect]) -> List<Bool> {
  lay(squares, regions.subtract([Rect.sized(0, 0, 100, 100)], notches)).pieces
    .map(piece => piece.has_closed_hole())
}

test "a hole is closed unless a chain of notches, touching even at points, reaches a side" {
  (corner, middle) = (Rect.sized(0, 0, 40, 40), Rect.sized(40, 40, 20, 20))
  expect holes_without([middle]) == [true]
  expect holes_without([Rect.sized(1, 1, 98, 98)]) == [true]
  expect holes_without([corner]) == [false]
  expect holes_without([corner, middle]) == [false]
  expect holes_without([corner, middle, Rect.sized(60, 30, 10, 10)]) == [false]
  expect holes_without([corner, middle, Rect.sized(61, 30, 10, 10)]) == [true]
}

test "a hole goes by its own piece's sides, and may hold another piece" {
  expect holes_without([Rect.sized(0, 0, 40, 100), Rect.sized(40, 40, 20, 20)]) == [false]

  ring = regions.subtract([Rect.sized(20, 20, 60, 60)], [Rect.sized(40, 40, 20, 20)])
  expect holes_without(ring).sorted() == [false, true]
}

test "every millimeter has the tile that the model gives it" (
  house: House,
  heading: Heading,
  along: Several,
  across: Several,
) {
  (plan, pattern) = (house.plan(), house.pattern(heading, along, across))
  tiling = lay(pattern, house.floor().field)
  expect tiling.whole.all(tile => tile.area() == pattern.tile.length * pattern.tile.width)

  var owners = Map<(Int, Int), Int>()
  for owner, shape in tiling.whole.map(tile => List.filled(1, tile))
      + tiling.pieces.map(piece => piece.shape) {
    for rect in shape {
      for x in rect.west..rect.east {
        for y in rect.south..rect.north {
          expect not owners.has((x, y))
          owners[(x, y)] = owner
        }
      }
    }
  }

  expect tiling.area() == owners.size
  for x in -reach..reach {
    for y in -reach..reach {
      expect owners.has((x, y)) == (tile_number(pattern, x, y) is not none and is_field(plan, x, y))

      // Neighboring points are in one piece exactly when they're in one tile.
      owner = owners.get((x, y)) else continue
      for (u, v) in [(x + 1, y), (x, y + 1)] {
        other = owners.get((u, v)) else continue
        expect (owner == other) == (tile_number(pattern, x, y) == tile_number(pattern, u, v))
      }
    }
  }
}

test "a piece needs a factory edge on just the sides that lie on a joint" (
  house: House,
  heading: Heading,
  along: Several,
  across: Several,
) {
  pattern = house.pattern(heading, along, across)
  for piece in lay(pattern, house.floor().field).pieces {
    expect piece.tile.holds(piece.outer)
    expect regions.area(piece.shape) + regions.area(piece.notches()) == piece.outer.area()
    factory = cutting.factory_edges(piece.outer, piece.tile)
    (x, y, outer) = (piece.shape[0].west, piece.shape[0].south, piece.outer)
    own = tile_number(pattern, x, y)
    expect factory.west == (tile_number(pattern, outer.west - 1, y) != own)
    expect factory.east == (tile_number(pattern, outer.east, y) != own)
    expect factory.south == (tile_number(pattern, x, outer.south - 1) != own)
    expect factory.north == (tile_number(pattern, x, outer.north) != own)
  }
}
