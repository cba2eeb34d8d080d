// Measures one cut piece: its notches, its holes, its thinnest width and its neck.
import ./rects { Rect }
import ./regions { cover }

// One connected part of a tile. A wall that crosses a tile leaves a piece on each side.
pub data Piece {
  tile: Rect,   // Where the uncut tile would lie.
  outer: Rect,  // The piece before any notches are cut from it.
  shape: List<Rect>,
}

// What's cut out of `outer` to leave the piece.
pub fn Piece.notches(self) -> List<Rect> {
  claim every x: Int, y: Int {
    cover(result, x, y) == Int(@outer.has(x, y) and cover(@shape, x, y) == 0)
  }

  regions.runs(regions.subtract([@outer], @shape))
}

// Whether these are some of the notches, which reach no side of `outer` and touch none of the rest,
// even at a point.
spec fn is_closed_hole(hole: [Rect], notches: [Rect], outer: Rect) -> Bool {
  hole.size > 0 and every a in hole {
    notches.has(a)
      and outer.west < a.west
      and outer.south < a.south
      and a.east < outer.east
      and a.north < outer.north
      and every b in notches {
        hole.has(b) or a.east < b.west or b.east < a.west or a.north < b.south or b.north < a.south
      }
  }
}

// Notches that touch make one opening, and it's closed if it reaches no side of `outer`.
pub fn Piece.has_closed_hole(self) -> Bool {
  claim result == any hole: List<Rect> { is_closed_hole(hole, @notches(), @outer) }

  notches = @notches()
  var closed = notches.filter(notch => @outer.holds(notch.grown(1, 1)))
  var opened = notches.filter(notch => not @outer.holds(notch.grown(1, 1)))
  while opened.pop() is some(open) {
    invariant every a in closed {
      notches.has(a)
        and @outer.holds(a.grown(1, 1))
        and every b in notches { closed.has(b) or opened.has(b) or not a.touches(b) }
    }

    invariant every a in opened { notches.has(a) and not closed.has(a) }
    invariant every hole: List<Rect> {
      if is_closed_hole(hole, notches, @outer) {
        every a in hole { closed.has(a) }
      }
    }

    opened.append(closed.filter(notch => notch.touches(open)))
    closed.retain(notch => not notch.touches(open))
  }

  prove closed.is_empty() or is_closed_hole(closed, notches, @outer)
  not closed.is_empty()
}

// The least width square across, either way. For an L, that's its thinner arm. A `neck` may be
// thinner still.
pub fn Piece.thinnest_across(self) -> Int {
  (rows, columns) = (@shape, regions.north_south_runs(@shape))
  widths = rows.map(row => row.width()) + columns.map(column => column.height())
  widths.min() else panic("a piece is never empty")
}

// Whether this point of a notch is the tip of an inside corner that points this way.
spec fn is_tip(piece: Piece, x: Int, y: Int, dx: Int, dy: Int) -> Bool {
  piece.outer.west <= x < piece.outer.east
    and piece.outer.south <= y < piece.outer.north
    and cover(piece.shape, x, y) == 0
    and cover(piece.shape, x + dx, y) > 0
    and cover(piece.shape, x, y + dy) > 0
    and cover(piece.shape, x + dx, y + dy) > 0
}

// Whether the corners at these tips point at each other, from less than `width` apart. The first
// points north, and toward dx.
spec fn face_within(from: (Int, Int), to: (Int, Int), dx: Int, width: Int) -> Bool {
  (across, up) = (if dx > 0 { to.0 - from.0 - 1 } else { from.0 - to.0 - 1 }, to.1 - from.1 - 1)
  across >= 0 and up >= 0 and width > 0 and across * across + up * up < width * width
}

pub spec fn has_neck_under(piece: Piece, width: Int) -> Bool {
  leans_under(piece, 1, width) or leans_under(piece, -1, width)
}

spec fn leans_under(piece: Piece, dx: Int, width: Int) -> Bool {
  any x: Int, y: Int, u: Int, v: Int {
    is_tip(piece, x, y, dx, 1)
      and is_tip(piece, u, v, -dx, -1)
      and face_within((x, y), (u, v), dx, width)
  }
}

// The shortest line between two inside corners that point at each other, rounded down. It's none
// unless that's thinner than `thinnest_across`. The line needn't be tested for staying in the
// piece, since any notch in its way would make a thinner place.
pub fn Piece.neck(self) -> Int? {
  claim every width: Int {
    if width <= @thinnest_across() {
      has_neck_under(self, width) == (result is some(neck) and neck < width)
    }
  }

  claim if result is some(neck) { neck < @thinnest_across() }

  shortest = try (@crossings(1) + @crossings(-1)).min()
  if shortest < @thinnest_across() { shortest } else { none }
}

// How far each inside corner that points north, and toward dx, is from each that points back at it.
fn Piece.crossings(self, dx: Int) -> List<Int> {
  proved require dx == 1 or dx == -1
  claim every width: Int {
    leans_under(self, dx, width) == any length in result { length < width }
  }

  (southern, northern) = (@tips(dx, 1), @tips(-dx, -1))
  var lengths = List<Int>()
  for i, from in southern {
    invariant every width: Int {
      (any length in lengths { length < width }) == any a in southern[..i] {
        any b in northern { face_within(a, b, dx, width) }
      }
    }

    spec before = lengths
    for j, to in northern {
      invariant every width: Int {
        (any length in lengths { length < width })
          == ((any length in before { length < width })
            or any b in northern[..j] { face_within(from, b, dx, width) })
      }

      if crossing(from, to, dx) is some(length) { lengths.push(length) }
    }
  }

  prove every x: Int, y: Int, u: Int, v: Int, width: Int {
    if is_tip(self, x, y, dx, 1)
        and is_tip(self, u, v, -dx, -1)
        and face_within((x, y), (u, v), dx, width) {
      any length in lengths { length < width }
    }
  } by {
    prove southern.has((x, y)) and northern.has((u, v))
  }

  lengths
}

fn crossing(from: (Int, Int), to: (Int, Int), dx: Int) -> Int? {
  proved require dx == 1 or dx == -1
  claim every width: Int {
    face_within(from, to, dx, width) == (result is some(length) and length < width)
  }

  (across, up) = (dx * (to.0 - from.0) - 1, to.1 - from.1 - 1)
  if across >= 0 and up >= 0 { (across * across + up * up).isqrt() } else { none }
}

// The last point of notch in each inside corner that points this way.
fn Piece.tips(self, dx: Int, dy: Int) -> List<(Int, Int)> {
  proved require (dx == 1 or dx == -1) and (dy == 1 or dy == -1)
  claim every x: Int, y: Int { result.has((x, y)) == is_tip(self, x, y, dx, dy) }

  notches = @notches()
  var found = List<(Int, Int)>()
  for done, notch in notches {
    invariant every x: Int, y: Int {
      found.has((x, y)) == (is_tip(self, x, y, dx, dy) and cover(notches[..done], x, y) > 0)
    }

    x = if dx > 0 { notch.east - 1 } else { notch.west }
    y = if dy > 0 { notch.north - 1 } else { notch.south }
    prove every u: Int, v: Int {
      if notch.has(u, v) { cover(notches, u, v) > 0 }
    }

    if regions.has(@shape, x + dx, y)
        and regions.has(@shape, x, y + dy)
        and regions.has(@shape, x + dx, y + dy) {
      found.push((x, y))
    }
  }

  found
}
