import ./tilings { lay, squares }

test "a corner notches a tile, and a wall right across splits it" {
  tile = [Rect.sized(0, 0, 100, 100)]
  notch = Rect.sized(30, 12, 70, 88)
  notched = lay(squares, regions.subtract(tile, [notch])).pieces
  expect notched.map(piece => (piece.notches(), piece.thinnest_across())) == [([notch], 12)]

  split = lay(squares, regions.subtract(tile, [Rect.sized(30, 0, 50, 100)])).pieces
  expect split.map(piece => piece.thinnest_across()) == [30, 20]
}

// The necks of what's left of one tile.
fn necks_without(notches: [Rect]) -> List<Int?> {
  lay(squares, regions.subtract([Rect.sized(0, 0, 100, 100)], notches)).pieces
    .map(piece => piece.neck())
}

test "a neck lies between corners that point opposite ways, and is rounded down" {
  south_west = Rect.sized(0, 0, 40, 40)
  expect necks_without([south_west, Rect.sized(47, 47, 53, 53)]) == [9]
  expect necks_without([Rect.sized(60, 0, 40, 40), Rect.sized(0, 44, 57, 56)]) == [5]
  expect necks_without([south_west, Rect.sized(47, 40, 53, 60)]) == [7]
  expect necks_without([south_west, Rect.sized(70, 0, 30, 45)]) == [none]
}

test "a neck only counts if it's thinner than the piece is square across" {
  south_west = Rect.sized(0, 0, 40, 40)
  expect necks_without([south_west, Rect.sized(64, 72, 36, 28)]) == [40]
  expect necks_without([south_west, Rect.sized(40, 45, 55, 55)]) == [none]
  expect necks_without([south_west, Rect.sized(40, 45, 54, 55)]) == [5]
}

test "notches that meet at a point leave no neck there" {
  expect necks_without([Rect.sized(0, 0, 40, 40), Rect.sized(40, 40, 60, 60)]) == [none, none]
  expect necks_without([Rect.sized(0, 0, 40, 40), Rect.sized(40, 40, 20, 20)]) == [none]
}

fn holes_without(notches: [Rect]) -> List<Bool> {
  lay(squares, regions.subtract([Rect.sized(0, 0, 100, 100)], notches)).pieces
    .map(piece => piece.has_closed_hole())
}

test "a hole is closed unless a chain of notches, touching even at points, reaches a side" {
  (corner, middle) = (Rect.sized(0, 0, 40, 40), Rect.sized(40, 40, 20, 20))
  expect holes_without([middle]) == [true]
  expect holes_without([Rect.sized(1, 1, 98, 98)]) == [true]
  expect holes_without([corner]) == [false]
  expect holes_without([corner, middle]) == [false]
  expect holes_without([corner, middle, Rect.sized(60, 30, 10, 10)]) == [false]
  expect holes_without([corner, middle, Rect.sized(61, 30, 10, 10)]) == [true]
}

test "a hole goes by its own piece's sides, and may hold another piece" {
  expect holes_without([Rect.sized(0, 0, 40, 100), Rect.sized(40, 40, 20, 20)]) == [false]

  ring = regions.subtract([Rect.sized(20, 20, 60, 60)], [Rect.sized(40, 40, 20, 20)])
  expect holes_without(ring).sorted() == [false, true]
}
