import ./cutting
import ./floor_model { is_field, tile_number }
import ./houses { House, Several, reach }
import ./plans { Heading, Tile }

pub const squares = Pattern {
  tile: Tile { length: 100, width: 100 },
  joint: 2,
  stagger: :straight,
  heading: :east_west,
  along: 0,
  across: 0,
}

test "a tile that lies over a seam in the field is still whole" {
  tiling = lay(squares, [Rect.sized(0, 0, 40, 100), Rect.sized(40, 0, 100, 100)])
  expect tiling.whole == [Rect.sized(0, 0, 100, 100)]
  expect tiling.pieces.map(piece => piece.shape) == [[Rect.sized(102, 0, 38, 100)]]
}

test "every millimeter has the tile that the model gives it" (
  house: House,
  heading: Heading,
  along: Several,
  across: Several,
) {
  (plan, pattern) = (house.plan(), house.pattern(heading, along, across))
  tiling = lay(pattern, house.floor().field)
  expect tiling.whole.all(tile => tile.area() == pattern.tile.length * pattern.tile.width)

  var owners = Map<(Int, Int), Int>()
  for owner, shape in tiling.whole.map(tile => List.filled(1, tile))
      + tiling.pieces.map(piece => piece.shape) {
    for rect in shape {
      for x in rect.west..rect.east {
        for y in rect.south..rect.north {
          expect not owners.has((x, y))
          owners[(x, y)] = owner
        }
      }
    }
  }

  expect tiling.area() == owners.size
  for x in -reach..reach {
    for y in -reach..reach {
      expect owners.has((x, y)) == (tile_number(pattern, x, y) is not none and is_field(plan, x, y))

      // Neighboring points are in one piece exactly when they're in one tile.
      owner = owners.get((x, y)) else continue
      for (u, v) in [(x + 1, y), (x, y + 1)] {
        other = owners.get((u, v)) else continue
        expect (owner == other) == (tile_number(pattern, x, y) == tile_number(pattern, u, v))
      }
    }
  }
}

test "a piece needs a factory edge on just the sides that lie on a joint" (
  house: House,
  heading: Heading,
  along: Several,
  across: Several,
) {
  pattern = house.pattern(heading, along, across)
  for piece in lay(pattern, house.floor().field).pieces {
    expect piece.tile.holds(piece.outer)
    expect regions.area(piece.shape) + regions.area(piece.notches()) == piece.outer.area()
    factory = cutting.factory_edges(piece.outer, piece.tile)
    (x, y, outer) = (piece.shape[0].west, piece.shape[0].south, piece.outer)
    own = tile_number(pattern, x, y)
    expect factory.west == (tile_number(pattern, outer.west - 1, y) != own)
    expect factory.east == (tile_number(pattern, outer.east, y) != own)
    expect factory.south == (tile_number(pattern, x, outer.south - 1) != own)
    expect factory.north == (tile_number(pattern, x, outer.north) != own)
  }
}
