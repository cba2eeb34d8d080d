const face = Rect.sized(0, 0, 300, 300)

fn piece(west: Int, south: Int, width: Int, height: Int) -> Piece {
  outer = Rect.sized(west, south, width, height)
  Piece { tile: face, outer, shape: [outer] }
}

// How the second piece comes from what the first leaves, with a blade of 2 mm.
fn reuse(first: Piece, second: Piece, grain: Grain = :lengthwise) -> (Rect, Turn)? {
  var tile = StockTile.new(face, 2, grain, 0)
  tile.cut(0, first)
  tile.offcuts.filter_map(offcut => tile.placement(offcut.rect, second)).first()
}

test "an offcut has to be large enough after the blade" {
  first = piece(0, 0, 100, 300)
  expect reuse(first, piece(102, 0, 198, 300)) == (Rect.sized(102, 0, 198, 300), :straight)
  expect reuse(first, piece(101, 0, 199, 300)) is none
}

test "an offcut is turned to bring its factory edge to the joint, if the grain allows" {
  first = piece(0, 0, 100, 300)
  expect reuse(first, first) == (Rect.sized(200, 0, 100, 300), :half)
  expect reuse(first, first, :one_way) is none

  // The offcut's factory edge is on its east, and a quarter turn to the right brings that south.
  expect reuse(first, piece(0, 0, 300, 100)) is none
  expect reuse(first, piece(0, 0, 300, 100), :plain) == (Rect.sized(200, 0, 100, 300), :right)
}

test "the middle of a tile can't go where a factory edge is needed" {
  strip = piece(0, 0, 50, 300)
  var tile = StockTile.new(face, 2, :plain, 0)
  tile.cut(0, strip)
  tile.cut(0, strip)
  middle = Rect.sized(52, 0, 196, 300)
  expect tile.offcuts == [Offcut { rect: middle, left_by: 1 }]
  expect tile.placement(middle, strip) is none
  expect tile.placement(middle, piece(10, 0, 50, 300)) is not none
}

test "a corner piece leaves the largest offcut that it can" {
  var tile = StockTile.new(face, 2, :plain, 0)
  tile.cut(0, piece(0, 0, 200, 50))
  expect tile.offcuts.map(offcut => offcut.rect)
    == [Rect.sized(0, 52, 300, 248), Rect.sized(202, 0, 98, 50)]
}

// How a piece of a 600x300 tile comes from a new one, with 10 mm of oversize.
fn oversized(outer: Rect, grain: Grain = :lengthwise) -> (Rect, Turn)? {
  tile = Rect.sized(0, 0, 600, 300)
  StockTile.new(tile, 2, grain, 10).placement(tile, Piece { tile, outer, shape: [outer] })
}

test "a piece grows on each side that needs no factory edge" {
  expect oversized(Rect.sized(0, 0, 600, 300)) == (Rect.sized(0, 0, 600, 300), :straight)
  expect oversized(Rect.sized(0, 0, 100, 300)) == (Rect.sized(0, 0, 110, 300), :straight)
  expect oversized(Rect.sized(500, 200, 100, 100)) == (Rect.sized(490, 190, 110, 110), :straight)

  // It gets both extras, however near one side of the tile its spot is.
  expect oversized(Rect.sized(1, 199, 100, 100)) == (Rect.sized(0, 0, 120, 120), :straight)
}

test "a piece that's nearly whole gets as much extra as its tile has" {
  expect oversized(Rect.sized(0, 0, 589, 100)) == (Rect.sized(0, 0, 599, 110), :straight)
  expect oversized(Rect.sized(0, 0, each(590, 591, 599), 100))
    == (Rect.sized(0, 0, 600, 110), :straight)
  expect oversized(Rect.sized(5, 5, 585, 295)) == (Rect.sized(0, 0, 600, 300), :straight)
}

test "a piece is turned if that's the only way to give it all of its extra" {
  tall = Rect.sized(0, 0, 200, 295)
  expect oversized(tall) == (Rect.sized(0, 0, 210, 300), :straight)
  expect oversized(tall, :plain) == (Rect.sized(295, 0, 305, 210), :right)
  expect oversized(Rect.sized(0, 0, 295, 295), :plain) == (Rect.sized(0, 0, 305, 300), :straight)
}

test "a piece doesn't lose any extra to fit an offcut, even turned across the tile" {
  tile = Rect.sized(0, 0, 600, 300)
  outer = Rect.sized(0, 0, 295, 100)
  (wide, offcut) = (Piece { tile, outer, shape: [outer] }, Rect.sized(0, 0, 200, 300))
  expect StockTile.new(tile, 2, :plain, 5).placement(offcut, wide) is not none
  expect StockTile.new(tile, 2, :plain, 6).placement(offcut, wide) is none
}

test "a piece that's short of extra is measured as it's laid, however it was turned" {
  (tile, outer) = (Rect.sized(0, 0, 300, 300), Rect.sized(0, 0, 295, 100))
  (blank, turn) =
    each((Rect.sized(0, 0, 300, 110), Turn.straight), (Rect.sized(190, 0, 110, 300), Turn.right))
  source = Offcut { rect: tile, left_by: none }
  cut = Cut { piece: Piece { tile, outer, shape: [outer] }, source, blank, turn }
  expect cut.short_extra(:east_west, 10) == 5
  expect cut.short_extra(:north_south, 10) is none
}
