// Cuts pieces from one tile, and keeps track of its offcuts.
//
// The tile lies on the bench as whole tiles lie on the floor, with its south-west corner at 0,0. A
// side of an offcut is a factory edge if it's on a side of the tile.
import ./pieces { Piece }
import ./plans { Grain, Heading, Oversize }
import ./rects { Rect }

// How a piece is turned between the bench and the floor. It's never flipped over.
pub table Turn | text: Str {
  straight     | ""
  half         | "half"
  right        | "quarter right"
  left         | "quarter left"
}

table allows(grain: Grain, turn: Turn) -> Bool {
  _           | :straight => true
  :lengthwise | :half     => true
  :plain      | _         => true
  _           | _         => false
}

pub data Sides { north: Bool, east: Bool, south: Bool, west: Bool }

// The sides of `part` that are on the sides of the tile.
pub fn factory_edges(part: Rect, tile: Rect) -> Sides {
  Sides {
    north: part.north == tile.north,
    east: part.east == tile.east,
    south: part.south == tile.south,
    west: part.west == tile.west,
  }
}

// What `oversize` asks to add to a piece's width and to its height, as it's laid.
fn extra_wanted(piece: Piece, oversize: Oversize) -> (Int, Int) {
  Sides { north, east, south, west } = factory_edges(piece.outer, piece.tile)
  (oversize * (Int(not west) + Int(not east)), oversize * (Int(not south) + Int(not north)))
}

// The width and height to cut a piece to, as it's laid: with the extra on each side that needs no
// factory edge. A piece has to fit in its tile, so one that's nearly whole gets what there is.
fn untrimmed_size(piece: Piece, oversize: Oversize, grain: Grain) -> (Int, Int) {
  require piece.tile.holds(piece.outer)

  (tile, wanted) = (piece.tile, extra_wanted(piece, oversize))
  (width, height) = (piece.outer.width() + wanted.0, piece.outer.height() + wanted.1)
  fits_turned = allows(grain, :right) and width <= tile.height() and height <= tile.width()
  if fits_turned { (width, height) } else { (min(width, tile.width()), min(height, tile.height())) }
}

// What a spot on the floor asks of an offcut, as it lies on the bench.
data Need { width: Int, height: Int, factory: Sides }

fn need_of(piece: Piece, size: (Int, Int), turn: Turn) -> Need {
  Sides { north, east, south, west } = factory_edges(piece.outer, piece.tile)
  (width, height) = size
  match turn {
    :straight => Need { width, height, factory: Sides { north, east, south, west } }
    :half => Need {
      width,
      height,
      factory: Sides { north: south, east: west, south: north, west: east },
    }
    :right => Need {
      width: height,
      height: width,
      factory: Sides { north: east, east: south, south: west, west: north },
    }
    :left => Need {
      width: height,
      height: width,
      factory: Sides { north: west, east: north, south: east, west: south },
    }
  }
}

// `left_by` is the position, in its tile's cuts, of the cut that made it. A new tile has none.
pub data Offcut { rect: Rect, left_by: Int? }

// `blank` is what's marked on the tile, before it's trimmed or notched.
pub data Cut { piece: Piece, source: Offcut, blank: Rect, turn: Turn }

// How much there is to trim in one direction, as the piece is laid, on both sides together. It's
// none unless that's less than `oversize` asks for.
pub fn Cut.short_extra(self, heading: Heading, oversize: Oversize) -> Int? {
  claim every face: Rect, grain: Grain {
    if suits(self, face, oversize, grain) {
      (width, height) = size_to_cut(@piece, oversize, grain)
      (given, side) = match heading {
        :east_west => (width - (@piece.outer.east - @piece.outer.west), 1)
        :north_south => (height - (@piece.outer.north - @piece.outer.south), 0)
      }

      asked = extra(@piece, side, oversize) + extra(@piece, side + 2, oversize)
      if given < asked { result is some(over) and over == given } else { result is none }
    }
  }

  laid = if @turn is :right | :left { @blank.transposed() } else { @blank }
  (across, up) = extra_wanted(@piece, oversize)
  (over, wanted) = match heading {
    :east_west => (laid.width() - @piece.outer.width(), across)
    :north_south => (laid.height() - @piece.outer.height(), up)
  }

  if over < wanted { over } else { none }
}

pub type StockTile {
  pub readonly face: Rect,
  pub readonly blade: Size,
  pub readonly grain: Grain,
  pub readonly oversize: Oversize,
  pub readonly cuts: List<Cut>,
  pub readonly offcuts: List<Offcut>,
}
  // Every piece is inside the tile, and suits its spot once it's turned as the grain allows.
  claim every cut in @cuts {
    @face.holds(cut.blank) and suits(cut, @face, @oversize, @grain)
  }
  claim every cut in @cuts {
    if @grain == :one_way { cut.turn == :straight }
  }
  claim every cut in @cuts {
    if @grain == :lengthwise { cut.turn is :straight | :half }
  }

  // No piece comes out short, or has more to trim than was asked for.
  claim every cut in @cuts { can_be_trimmed(cut, @oversize) }

  // There's room for the blade between any two things that come from the tile.
  claim every i, a in @cuts {
    every j, b in @cuts { i == j or are_apart(a.blank, b.blank, @blade) }
  }
  claim every cut in @cuts {
    every offcut in @offcuts { are_apart(cut.blank, offcut.rect, @blade) }
  }
  claim every i, a in @offcuts {
    every j, b in @offcuts { i == j or are_apart(a.rect, b.rect, @blade) }
  }
  claim every offcut in @offcuts { @face.holds(offcut.rect) }

pub spec fn are_apart(a: Rect, b: Rect, blade: Int) -> Bool {
  a.east + blade <= b.west
    or b.east + blade <= a.west
    or a.north + blade <= b.south
    or b.north + blade <= a.south
}

// How far a part is from each side of its tile, clockwise from the north.
spec fn margin(part: Rect, tile: Rect, side: Int) -> Int {
  match side.floor_mod(4) {
    0 => tile.north - part.north
    1 => tile.east - part.east
    2 => part.south - tile.south
    else => part.west - tile.west
  }
}

// What's asked for on one side of a piece, clockwise from the north.
spec fn extra(piece: Piece, side: Int, oversize: Int) -> Int {
  if margin(piece.outer, piece.tile, side) == 0 { 0 } else { oversize }
}

// The piece with all of its extra, if a new tile holds that, and otherwise with as much as it
// holds.
spec fn size_to_cut(piece: Piece, oversize: Int, grain: Grain) -> (Int, Int) {
  (spot, tile) = (piece.outer, piece.tile)
  width = extra(piece, 3, oversize) + (spot.east - spot.west) + extra(piece, 1, oversize)
  height = extra(piece, 2, oversize) + (spot.north - spot.south) + extra(piece, 0, oversize)
  (across, up) = (tile.east - tile.west, tile.north - tile.south)
  if (width <= across and height <= up) or (grain == :plain and height <= across and width <= up) {
    (width, height)
  } else {
    (min(width, across), min(height, up))
  }
}

// Once it's turned, the blank is the size to cut, and has a factory edge on every side where the
// piece lies on one of the pattern's joints.
spec fn suits(cut: Cut, face: Rect, oversize: Int, grain: Grain) -> Bool {
  quarters = match cut.turn {
    :straight => 0
    :right => 1
    :half => 2
    :left => 3
  }

  (blank, spot) = (cut.blank, cut.piece.outer)
  (width, height) = (blank.east - blank.west, blank.north - blank.south)
  size_to_cut(cut.piece, oversize, grain)
      == (if quarters % 2 == 0 { (width, height) } else { (height, width) })
    and every side in 0..4 {
      if margin(spot, cut.piece.tile, side) == 0 { margin(blank, face, side - quarters) == 0 }
    }
}

// The blank covers its spot. What's over is at most two sides' extra each way, and there's none
// between two joints, where trimming it would cost a factory edge.
spec fn can_be_trimmed(cut: Cut, oversize: Int) -> Bool {
  (blank, spot, tile) = (cut.blank, cut.piece.outer, cut.piece.tile)
  (width, height) = (blank.east - blank.west, blank.north - blank.south)
  (across, up) = if cut.turn is :right | :left { (height, width) } else { (width, height) }
  (over_x, over_y) = (across - (spot.east - spot.west), up - (spot.north - spot.south))
  0 <= over_x <= 2 * oversize
    and 0 <= over_y <= 2 * oversize
    and (over_x == 0 or tile.west < spot.west or spot.east < tile.east)
    and (over_y == 0 or tile.south < spot.south or spot.north < tile.north)
}

pub fn StockTile.new(face: Rect, blade: Size, grain: Grain, oversize: Oversize) -> StockTile {
  StockTile {
    face,
    blade,
    grain,
    oversize,
    cuts: [],
    offcuts: [Offcut { rect: face, left_by: none }],
  }
}

// How the piece could be cut from one of the offcuts, turned as little as it can be.
pub fn StockTile.placement(self, offcut: Rect, piece: Piece) -> (Rect, Turn)? {
  claim if result is some((blank, turn)) {
    offcut.holds(blank) and allows(@grain, turn) and every source: Offcut {
      suits(Cut { piece, source, blank, turn }, @face, @oversize, @grain)
    }
  }

  claim if result is some((blank, turn)) {
    every source: Offcut {
      can_be_trimmed(Cut { piece, source, blank, turn }, @oversize)
    }
  }

  size = untrimmed_size(piece, @oversize, @grain)
  for turn in Turn.all {
    if not allows(@grain, turn) { continue }
    if mark_out(offcut, @face, need_of(piece, size, turn)) is some(blank) { return (blank, turn) }
  }

  none
}

fn mark_out(offcut: Rect, face: Rect, need: Need) -> Rect? {
  (has, needs) = (factory_edges(offcut, face), need.factory)
  west = try blank_start(offcut.west, offcut.east, need.width, has.east_west(), needs.east_west())
  south =
    try blank_start(offcut.south, offcut.north, need.height, has.north_south(), needs.north_south())
  Rect.sized(west, south, need.width, need.height)
}

// The factory edges in one direction. The low end is the west or the south.
data Ends { low: Bool, high: Bool }

fn Sides.east_west(self) -> Ends { Ends { low: @west, high: @east } }
fn Sides.north_south(self) -> Ends { Ends { low: @south, high: @north } }

// Where a blank starts in one direction, on an offcut that reaches from `low` to `high`.
fn blank_start(low: Int, high: Int, size: Int, has: Ends, needs: Ends) -> Int? {
  if size > high - low or (needs.low and not has.low) or (needs.high and not has.high) {
    return none
  }

  match needs {
    Ends { low: true, high: true } => if size == high - low { low } else { none }
    Ends { low: true, high: false } => low
    Ends { low: false, high: true } => high - size
    // Spare the factory edge.
    Ends { low: false, high: false } => if has.low and not has.high { high - size } else { low }
  }
}

// Cuts the piece from one of the offcuts, which has to suit it.
pub fn StockTile.cut(edit self, index: Size, piece: Piece) {
  claim not @cuts.is_empty()
  claim every other: Piece {
    @cuts.count(cut => cut.piece == other)
      == (old @cuts).count(cut => cut.piece == other) + Int(piece == other)
  }

  source = @offcuts[index]
  (blank, turn) = @placement(source.rect, piece) else panic("the offcut was chosen to suit")
  left_by = @cuts.size
  _ = @offcuts.remove(index)
  @offcuts.append(remainders(source.rect, blank, @blade).map(rect => Offcut { rect, left_by }))
  @cuts.push(Cut { piece, source, blank, turn })
}

// What's left around a blank. A saw cuts right across, so one of its two directions has to come
// first, and this chooses the one that leaves the largest offcut.
fn remainders(offcut: Rect, blank: Rect, blade: Size) -> List<Rect> {
  require offcut.holds(blank)
  claim every rect in result { offcut.holds(rect) and are_apart(rect, blank, blade) }
  claim every i, a in result {
    every j, b in result { i == j or are_apart(a, b, blade) }
  }

  one_way = around(offcut, blank, blade)
  other_way = around(offcut.transposed(), blank.transposed(), blade).map(rect => rect.transposed())
  if largest_area(other_way) > largest_area(one_way) { other_way } else { one_way }
}

fn largest_area(rects: [Rect]) -> Int { rects.map(rect => rect.area()).max() else 0 }

// What's left if the north-south cuts come first.
fn around(offcut: Rect, blank: Rect, blade: Size) -> List<Rect> {
  require offcut.holds(blank)
  claim every rect in result { offcut.holds(rect) and are_apart(rect, blank, blade) }
  claim every i, a in result {
    every j, b in result { i == j or are_apart(a, b, blade) }
  }

  sawn = blank.grown(blade, blade)
  var rects = List<Rect>()
  if offcut.west < sawn.west { rects.push(Rect { ..offcut, east: sawn.west }) }
  if sawn.east < offcut.east { rects.push(Rect { ..offcut, west: sawn.east }) }
  if offcut.south < sawn.south {
    rects.push(Rect { ..blank, south: offcut.south, north: sawn.south })
  }

  if sawn.north < offcut.north {
    rects.push(Rect { ..blank, south: sawn.north, north: offcut.north })
  }

  rects
}
