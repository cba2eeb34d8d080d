const bricks = Pattern {
  tile: Tile { length: 10, width: 5 },
  joint: 1,
  stagger: :third,
  heading: :east_west,
  along: 2,
  across: 0,
}

test "thirds of an uneven pitch come back to where they began" {
  expect [-1, 0, 1, 2, 3, 3000].map(index => bricks.row(index).origin) == [9, 2, 5, 9, 2, 2]
}

test "mirrored thirds step the other way" {
  mirrored = Pattern { ..bricks, is_mirrored: true }
  expect [-1, 0, 1, 2, 3].map(index => mirrored.row(index).origin) == [5, 2, 9, 5, 2]
}

test "a region is cut at the joints, whichever way the rows run" {
  room = Rect.sized(-1, 3, 8, 5)
  parts = [
    Rect.sized(-1, 3, 2, 2),
    Rect.sized(2, 3, 5, 2),
    Rect.sized(-1, 6, 5, 2),
    Rect.sized(5, 6, 2, 2),
  ]
  expect bricks.tiled_parts([room]) == parts
  expect bricks.tile_at(parts[2]) == Rect.sized(-6, 6, 10, 5)

  turned = Pattern { ..bricks, heading: :north_south }
  expect turned.tiled_parts([room.transposed()]) == regions.transposed(parts)
  expect turned.tile_at(parts[2].transposed()) == Rect.sized(6, -6, 5, 10)
}
