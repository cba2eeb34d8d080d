// Rectangles in whole millimeters. x grows to the east, and y to the north.
//
// A point (x, y) stands for the square millimeter to its north-east, so a rectangle has its west
// and south sides, but not its east and north ones.

pub data Rect { west: Int, south: Int, east: Int, north: Int } where west < east and south < north

pub fn Rect.sized(west: Int, south: Int, width: Int, height: Int) -> Rect {
  Rect { west, south, east: west + width, north: south + height }
}

pub fn Rect.width(self) -> Int { @east - @west }
pub fn Rect.height(self) -> Int { @north - @south }
pub fn Rect.area(self) -> Int { @width() * @height() }

pub fn Rect.has(self, x: Int, y: Int) -> Bool { @west <= x < @east and @south <= y < @north }

pub fn Rect.holds(self, other: Rect) -> Bool {
  @west <= other.west and other.east <= @east and @south <= other.south and other.north <= @north
}

pub fn Rect.overlaps(self, other: Rect) -> Bool {
  @west < other.east and other.west < @east and @south < other.north and other.south < @north
}

// Whether the two overlap or share some length of a side. A corner alone doesn't count.
pub fn Rect.adjoins(self, other: Rect) -> Bool {
  @grown(1, 0).overlaps(other) or @grown(0, 1).overlaps(other)
}

// Whether the two overlap or touch, even at a corner.
pub fn Rect.touches(self, other: Rect) -> Bool { @grown(1, 1).overlaps(other) }

// Moves the west and east sides out by dx, and the south and north sides by dy.
pub fn Rect.grown(self, dx: Size, dy: Size) -> Rect {
  Rect { west: @west - dx, south: @south - dy, east: @east + dx, north: @north + dy }
}

pub fn Rect.moved(self, dx: Int, dy: Int) -> Rect {
  Rect { west: @west + dx, south: @south + dy, east: @east + dx, north: @north + dy }
}

// Swaps x and y, so that code written for one direction serves for the other.
pub fn Rect.transposed(self) -> Rect {
  Rect { west: @south, south: @west, east: @north, north: @east }
}

pub fn Rect.intersection(self, other: Rect) -> Rect? {
  if not @overlaps(other) { return none }

  Rect {
    west: max(@west, other.west),
    south: max(@south, other.south),
    east: min(@east, other.east),
    north: min(@north, other.north),
  }
}

test "rectangles that share a side adjoin, but don't overlap" {
  square = Rect.sized(0, 0, 10, 10)
  beside = Rect.sized(10, 5, 10, 10)
  expect square.adjoins(beside) and square.intersection(beside) is none
  corner = Rect.sized(10, 10, 5, 5)
  expect square.touches(corner) and not square.adjoins(corner)
  expect square.intersection(Rect.sized(8, -3, 10, 5)) == Rect.sized(8, 0, 2, 2)
}
