// Numbers the pieces in the order that they're cut, and finds the slivers among them.
import ./cutting { Cut, StockTile }
import ./edges { Edge, Sight }
import ./jobs { Job }
import ./pieces { Piece }
import ./plans { Place }
import ./rects { Rect }
import ./regions

pub data Entry {
  number: Int,
  tile_number: Int,
  offcut_of: Int?,  // The number of the piece that left its offcut, which is always lower.
  cut: Cut,
  space: Text,
  sliver: Sight?,  // If it's a sliver, the most visible place where it's too thin.
}

// A tile's pieces are listed together. The tiles go room by room, from south to north, by where
// their first pieces lie.
pub fn entries(job: Job) -> List<Entry> {
  var found = List<Entry>()
  for index, tile in job.stock.sorted_by(tile => position(job, tile)) {
    first_number = found.size + 1
    for cut in tile.cuts {
      found.push(Entry {
        number: found.size + 1,
        tile_number: index + 1,
        offcut_of: cut.source.left_by.map(earlier => first_number + earlier),
        cut,
        space: label(space_of(job, cut.piece)),
        sliver: sliver_sight(job, cut.piece),
      })
    }
  }

  found
}

fn position(job: Job, tile: StockTile) -> (Int, Int, Int) {
  piece = tile.cuts[0].piece
  (space_of(job, piece).line, piece.outer.south, piece.outer.west)
}

// A piece may lie across a doorway, so this goes by the middle of its largest part.
fn space_of(job: Job, piece: Piece) -> Place {
  part = piece.shape.max_by(rect => rect.area()) else panic("a piece is never empty")
  job.floor.space_at(part.west + part.width() / 2, part.south + part.height() / 2)
}

fn label(space: Place) -> Text {
  if space.kind == :room { space.name } else { space.title() }
}

fn sliver_sight(job: Job, piece: Piece) -> Sight? {
  limit = job.settings.sliver
  sights = thin_places(piece.shape, job.outline.east_west, limit)
    + thin_places(regions.runs(regions.transposed(piece.shape)), job.outline.north_south, limit)
  sights.max_by(sight => sight.weight)
}

// A run that's narrower than a tile ends at an edge of the field, so every thin run is found.
fn thin_places(runs: [Rect], found: [Edge], limit: Int) -> List<Sight> {
  runs
    .filter(run => run.width() < limit)
    .flat_map(run => found.filter(edge => edge.strip.overlaps(run)).map(edge => edge.sight))
}
