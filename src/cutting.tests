const face = Rect.sized(0, 0, 300, 300)

fn piece(west: Int, south: Int, width: Int, height: Int) -> Piece {
  outer = Rect.sized(west, south, width, height)
  Piece { tile: face, outer, shape: [outer] }
}

// How the second piece comes from what the first leaves, with a blade of 2 mm.
fn reuse(first: Piece, second: Piece, grain: Grain = :lengthwise) -> (Rect, Turn)? {
  var tile = StockTile.new(face, 2, grain)
  tile.cut(0, first)
  tile.offcuts.filter_map(offcut => tile.placement(offcut.rect, second)).first()
}

test "an offcut has to be large enough after the blade" {
  first = piece(0, 0, 100, 300)
  expect reuse(first, piece(102, 0, 198, 300)) == (Rect.sized(102, 0, 198, 300), :straight)
  expect reuse(first, piece(101, 0, 199, 300)) is none
}

test "an offcut is turned to bring its factory edge to the joint, if the grain allows" {
  first = piece(0, 0, 100, 300)
  expect reuse(first, first) == (Rect.sized(200, 0, 100, 300), :half)
  expect reuse(first, first, :one_way) is none

  // The offcut's factory edge is on its east, and a quarter turn to the right brings that south.
  expect reuse(first, piece(0, 0, 300, 100)) is none
  expect reuse(first, piece(0, 0, 300, 100), :plain) == (Rect.sized(200, 0, 100, 300), :right)
}

test "the middle of a tile can't go where a factory edge is needed" {
  strip = piece(0, 0, 50, 300)
  var tile = StockTile.new(face, 2, :plain)
  tile.cut(0, strip)
  tile.cut(0, strip)
  middle = Rect.sized(52, 0, 196, 300)
  expect tile.offcuts == [Offcut { rect: middle, left_by: 1 }]
  expect tile.placement(middle, strip) is none
  expect tile.placement(middle, piece(10, 0, 50, 300)) is not none
}

test "a corner piece leaves the largest offcut that it can" {
  var tile = StockTile.new(face, 2, :plain)
  tile.cut(0, piece(0, 0, 200, 50))
  expect tile.offcuts.map(offcut => offcut.rect)
    == [Rect.sized(0, 52, 300, 248), Rect.sized(202, 0, 98, 50)]
}
