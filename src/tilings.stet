// Lays a pattern on a floor, and sorts what's needed into whole tiles and cut pieces.
import ./patterns { Pattern, is_tile, is_whole_tile }
import ./pieces { Piece }
import ./rects { Rect }
import ./regions { cover, is_bounds }

pub data Tiling { whole: List<Rect>, pieces: List<Piece> }

// How many whole tiles and pieces lie on this point.
pub spec fn times_laid(tiling: Tiling, x: Int, y: Int) -> Int {
  cover(tiling.whole, x, y) + tiling.pieces.sum(piece => cover(piece.shape, x, y))
}

// Everything that's laid is one of the pattern's tiles, or is cut from one where it lies.
pub spec fn follows(tiling: Tiling, pattern: Pattern) -> Bool {
  (every tile in tiling.whole { is_whole_tile(pattern, tile) }) and every piece in tiling.pieces {
    is_whole_tile(pattern, piece.tile)
      and piece.tile.holds(piece.outer)
      and is_bounds(piece.outer, piece.shape)
  }
}

pub fn lay(pattern: Pattern, field: [Rect]) -> Tiling {
  claim every x: Int, y: Int {
    times_laid(result, x, y) == if is_tile(pattern, x, y) { cover(field, x, y) } else { 0 }
  }

  claim follows(result, pattern)

  var whole = List<Rect>(), parts_by_tile = Map<Rect, List<Rect>>()
  all_parts = pattern.tiled_parts(field)
  for done, part in all_parts {
    invariant every tile, parts in parts_by_tile {
      is_whole_tile(pattern, tile) and every each in parts { tile.holds(each) }
    }

    invariant every x: Int, y: Int {
      cover(whole, x, y) + parts_by_tile.entry_list().sum(entry => cover(entry.value, x, y))
        == cover(all_parts[..done], x, y)
    }

    tile = pattern.tile_at(part)
    if part == tile {
      whole.push(tile)
    } else {
      edit parts = parts_by_tile.get_or_insert(tile, [])
      spec before = parts
      parts.push(part)
      prove every x: Int, y: Int {
        cover(parts, x, y) == cover(before, x, y) + Int(part.has(x, y))
      }
    }
  }

  var tiling = Tiling { whole, pieces: [] }
  for tile, parts in parts_by_tile {
    invariant every x: Int, y: Int {
      times_laid(tiling, x, y) + _rest.entry_list().sum(left => cover(left.value, x, y))
        == cover(all_parts, x, y)
    }

    tiling.add_parts(tile, parts)
  }

  tiling
}

// Joins the parts of one tile into pieces. They may turn out to be all of it.
fn Tiling.add_parts(edit self, tile: Rect, parts: [Rect]) {
  proved require every part in parts { tile.holds(part) }
  claim every x: Int, y: Int {
    times_laid(self, x, y) == times_laid(old self, x, y) + cover(parts, x, y)
  }

  claim every pattern: Pattern {
    if follows(old self, pattern) and is_whole_tile(pattern, tile) { follows(self, pattern) }
  }

  islands = regions.islands(parts)
  for done, island in islands {
    invariant every x: Int, y: Int {
      times_laid(self, x, y)
        == times_laid(old self, x, y) + islands[..done].sum(each => cover(each, x, y))
    }

    shape = regions.runs(island)
    prove every x: Int, y: Int { cover(shape, x, y) <= cover(parts, x, y) }
    prove every rect in shape { tile.holds(rect) } by {
      prove cover(shape, rect.west, rect.south) > 0
      prove cover(shape, rect.east - 1, rect.north - 1) > 0
    }

    if shape == [tile] {
      @whole.push(tile)
    } else {
      @pieces.push(Piece { tile, outer: regions.bounds(shape), shape })
    }
  }
}

pub fn Tiling.area(self) -> Int {
  regions.area(@whole) + @pieces.sum(piece => regions.area(piece.shape))
}
