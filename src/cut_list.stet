// Numbers the pieces in the order that they're cut, and finds what the tiler has to know of each.
import ./cutting { Cut, Sides, StockTile, are_apart }
import ./jobs { Job }
import ./pairing { times_cut }
import ./pieces { Piece, has_neck_under }
import ./plans { Heading, Oversize, Place }
import ./rects { Rect }
import ./regions
import ./thinness { Thinness }

// A direction in which a piece has less to trim than `oversize` asks for.
pub data ShortExtra { heading: Heading, extra: Int }

pub data Entry {
  number: Int,
  tile_number: Int,
  offcut_of: Int?,  // The number of the piece that left its offcut, which is always lower.
  cut: Cut,
  space: Text,
  factory: Sides,  // Where the piece needs a factory edge.
  short_extras: List<ShortExtra>,
  notches: List<Rect>,
  has_closed_hole: Bool,
  thinness: Thinness,
}

// A tile's pieces are listed together. The tiles go room by room, from south to north, by where
// their first pieces lie.
pub fn entries(job: Job) -> List<Entry> {
  // Each cut has one entry, and they're numbered from 1.
  claim every piece: Piece { times_listed(result, piece) == times_cut(job.stock, piece) }
  claim every i, entry in result { entry.number == i + 1 }

  // An entry has its cut's own mark and turn, so the piece gets the factory edges that it needs.
  claim every entry in result { is_cut_from(job.stock, entry.cut) }

  // The list uses no more tiles than are paid for, and its pieces on one tile don't clash.
  claim every entry in result { 1 <= entry.tile_number <= job.stock.size }
  claim if every tile in job.stock { tile.blade == job.settings.blade } {
    leaves_room(result, job.settings.blade)
  }

  // An entry has its own piece's notches, and says truly whether they close a hole.
  claim every entry in result {
    entry.notches == entry.cut.piece.notches()
      and entry.has_closed_hole == entry.cut.piece.has_closed_hole()
  }

  // A piece has its neck listed exactly when that's under the limit, and is its thinnest place.
  claim every entry in result {
    entry.thinness.has(:neck) == has_neck_under(
      entry.cut.piece,
      min(job.settings.sliver, entry.cut.piece.thinnest_across()),
    )
  }

  var found = List<Entry>()
  tiles = job.stock.sorted_by(tile => position(job, tile))
  for index, tile in tiles {
    invariant every piece: Piece {
      times_listed(found, piece) == times_cut(tiles[..index], piece)
    }

    invariant every i, entry in found { entry.number == i + 1 and 1 <= entry.tile_number <= index }

    found.append(entries_for(job, tile, index + 1, found.size + 1))
  }

  found
}

spec fn times_listed(entries: [Entry], piece: Piece) -> Int {
  entries.count(entry => entry.cut.piece == piece)
}

spec fn is_cut_from(tiles: [StockTile], cut: Cut) -> Bool {
  any tile in tiles { tile.cuts.has(cut) }
}

spec fn leaves_room(entries: [Entry], blade: Int) -> Bool {
  every i, a in entries {
    every j, b in entries {
      i == j or a.tile_number != b.tile_number or are_apart(a.cut.blank, b.cut.blank, blade)
    }
  }
}

fn entries_for(job: Job, tile: StockTile, tile_number: Int, first_number: Int) -> List<Entry> {
  claim result.size == tile.cuts.size
  claim every i, entry in result {
    entry.number == first_number + i
      and entry.tile_number == tile_number
      and entry.cut == tile.cuts[i]
  }

  claim every piece: Piece {
    times_listed(result, piece) == tile.cuts.count(cut => cut.piece == piece)
  }

  claim every entry in result {
    entry.notches == entry.cut.piece.notches()
      and entry.has_closed_hole == entry.cut.piece.has_closed_hole()
  }

  claim every entry in result {
    entry.thinness.has(:neck) == has_neck_under(
      entry.cut.piece,
      min(job.settings.sliver, entry.cut.piece.thinnest_across()),
    )
  }

  var found = List<Entry>()
  for cut in tile.cuts {
    found.push(Entry {
      number: first_number + found.size,
      tile_number,
      offcut_of: cut.source.left_by.map(earlier => first_number + earlier),
      cut,
      space: label(space_of(job, cut.piece)),
      factory: cutting.factory_edges(cut.piece.outer, cut.piece.tile),
      short_extras: short_extras(cut, job.settings.oversize),
      notches: cut.piece.notches(),
      has_closed_hole: cut.piece.has_closed_hole(),
      thinness: thinness.measure(cut.piece, job.perimeter, job.settings.sliver),
    })
  }

  found
}

fn position(job: Job, tile: StockTile) -> (Int, Int, Int) {
  piece = tile.cuts[0].piece
  (space_of(job, piece).line, piece.outer.south, piece.outer.west)
}

// A piece may lie across a doorway, so this goes by the middle of its largest part.
fn space_of(job: Job, piece: Piece) -> Place {
  (x, y) = regions.middle(piece.shape)
  job.floor.space_at(x, y)
}

fn label(space: Place) -> Text {
  if space.kind == :room { space.name } else { space.title() }
}

fn short_extras(cut: Cut, oversize: Oversize) -> List<ShortExtra> {
  Heading.all.filter_map(heading => {
    cut.short_extra(heading, oversize).map(extra => ShortExtra { heading, extra })
  })
}
