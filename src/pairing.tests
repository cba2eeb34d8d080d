import ./houses { Few, House, Several }
import ./pieces
import ./tilings

const face = Rect.sized(0, 0, 300, 300)

// The west part of the tile in this row.
fn strip(row: Int, width: Int) -> Piece {
  outer = Rect.sized(0, 300 * row, width, 300)
  Piece { tile: Rect.sized(0, 300 * row, 300, 300), outer, shape: [outer] }
}

fn paired(widths: [Int], blade: Size, oversize: Oversize = 0) -> List<List<Int>> {
  strips = List.filled_by(widths.size, row => strip(row, widths[row]))
  pair(strips, face, blade, :lengthwise, oversize)
    .map(tile => tile.cuts.map(cut => cut.blank.width()))
}

test "a wide piece is paired with the widest that fits beside it" {
  expect paired([98, 200, 40, 250], 2) == [[250, 40], [200, 98]]
}

test "two halves only come from one tile if the blade has no width" {
  expect paired([150, 150], 0) == [[150, 150]]
  expect paired([150, 150], 1) == [[150], [150]]
}

test "two pieces only share a tile if it has room for their extra too" {
  expect paired([180, 98], 2, oversize: 10) == [[190, 108]]
  expect paired([180, 99], 2, oversize: 10) == [[190], [109]]
}

test "a tile has only two factory ends to give" {
  expect paired([20, 20, 20], 2) == [[20, 20], [20]]
}

test "no tile is opened for a piece that an earlier tile still has room for" (
  house: House,
  along: Several,
  across: Several,
  blade: Few,
  oversize: Few,
) {
  pattern = house.pattern(:east_west, along, across)
  needed = tilings.lay(pattern, house.floor().field).pieces
  tiles = pair(
    needed,
    Rect.sized(0, 0, pattern.tile.length, pattern.tile.width),
    blade,
    house.grain,
    oversize,
  )
  expect tiles.sum(tile => tile.cuts.size) == needed.size
  for i, tile in tiles {
    for earlier in tiles[..i] {
      expect earlier.offcuts.all(left => earlier.placement(left.rect, tile.cuts[0].piece) is none)
    }
  }
}
