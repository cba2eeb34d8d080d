// Lays a pattern on a floor, and sorts what's needed into whole tiles and cut pieces.
import ./patterns { Pattern }
import ./rects { Rect }
import ./regions

// One connected part of a tile. A wall that crosses a tile leaves a piece on each side.
pub data Piece {
  tile: Rect,   // Where the uncut tile would lie.
  outer: Rect,  // The piece before any notches are cut from it.
  shape: List<Rect>,
}

pub data Tiling { whole: List<Rect>, pieces: List<Piece> }

pub fn lay(pattern: Pattern, field: [Rect]) -> Tiling {
  var whole = List<Rect>(), parts_by_tile = Map<Rect, List<Rect>>()
  for part in pattern.tiled_parts(field) {
    tile = pattern.tile_at(part)
    if part == tile { whole.push(tile) } else { parts_by_tile.get_or_insert(tile, []).push(part) }
  }

  var pieces = List<Piece>()
  for tile, parts in parts_by_tile {
    for island in regions.islands(parts) {
      shape = regions.runs(island)
      if shape == [tile] {
        whole.push(tile)
      } else {
        pieces.push(Piece { tile, outer: regions.bounds(shape), shape })
      }
    }
  }

  Tiling { whole, pieces }
}

pub fn Tiling.area(self) -> Int {
  regions.area(@whole) + @pieces.sum(piece => regions.area(piece.shape))
}

// What's cut out of `outer` to leave the piece.
pub fn Piece.notches(self) -> List<Rect> { regions.runs(regions.subtract([@outer], @shape)) }

// The narrowest place, either way. For an L, that's its thinner arm.
pub fn Piece.thinnest(self) -> Int {
  runs = @shape + regions.runs(regions.transposed(@shape))
  runs.map(run => run.width()).min() else panic("a piece is never empty")
}
