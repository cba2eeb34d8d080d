// Pairs cut pieces with offcuts, so that few tiles have to be cut.
import ./cutting { StockTile }
import ./pieces { Piece }
import ./plans { Grain, Oversize }
import ./rects { Rect }

pub spec fn times_cut(tiles: [StockTile], piece: Piece) -> Int {
  tiles.sum(tile => tile.cuts.count(cut => cut.piece == piece))
}

// The largest pieces are cut first, each from the smallest offcut that suits it, or else from a
// new tile. That's quick and usually good, but isn't always the fewest tiles.
pub fn pair(
  pieces: [Piece],
  face: Rect,
  blade: Size,
  grain: Grain,
  oversize: Oversize,
) -> List<StockTile> {
  claim every piece: Piece {
    times_cut(result, piece) == pieces.count(each => each == piece)
  }

  claim every tile in result {
    tile.face == face and tile.blade == blade and tile.grain == grain and tile.oversize == oversize
  }

  claim every tile in result { not tile.cuts.is_empty() }

  var tiles = List<StockTile>()
  largest_first = pieces.sorted_by(piece => -piece.outer.area())
  for done, piece in largest_first {
    invariant every other: Piece {
      times_cut(tiles, other) == largest_first[..done].count(each => each == other)
    }

    if smallest_offcut(tiles, piece) is some((tile, offcut)) {
      tiles[tile].cut(offcut, piece)
    } else {
      var tile = StockTile.new(face, blade, grain, oversize)
      tile.cut(0, piece)
      tiles.push(tile)
    }
  }

  tiles
}

// The position of its tile, and its own among that tile's offcuts.
fn smallest_offcut(tiles: [StockTile], piece: Piece) -> (Size, Size)? {
  var best: (Size, Size)? = none, best_area = Int.max_value()
  for i, tile in tiles {
    for j, offcut in tile.offcuts {
      area = offcut.rect.area()
      if piece.outer.area() <= area < best_area and tile.placement(offcut.rect, piece) is not none {
        best = (i, j)
        best_area = area
      }
    }
  }

  best
}
