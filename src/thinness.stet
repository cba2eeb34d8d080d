// Finds where a piece is too thin: square across, which makes it a sliver, or at a neck.
import ./edges { Edge, Perimeter, Sight }
import ./pieces { Piece, has_neck_under }
import ./rects { Rect }
import ./regions

pub type ThinKind =
  | sliver(Sight)  // This is the most visible place where it's too thin.
  | neck

// A width that's under the limit for slivers.
pub data ThinSpot { kind: ThinKind, width: Int }

pub data Thinness {
  least_width: Int,       // Square across or at a neck, even if that's wide enough.
  spots: List<ThinSpot>,  // A piece may have a sliver, and then a neck.
}

pub fn Thinness.is_thin(self) -> Bool { not @spots.is_empty() }
pub fn Thinness.has(self, kind: ThinKind) -> Bool { @spots.any(spot => spot.kind == kind) }

pub fn measure(piece: Piece, perimeter: Perimeter, limit: Int) -> Thinness {
  claim result.has(:neck) == has_neck_under(piece, min(limit, piece.thinnest_across()))

  (across, neck) = (piece.thinnest_across(), piece.neck())
  var spots = List<ThinSpot>()
  if sliver_sight(piece, perimeter, limit) is some(sight) {
    spots.push(ThinSpot { kind: :sliver(sight), width: across })
  }

  if neck is some(width) and width < limit { spots.push(ThinSpot { kind: :neck, width }) }

  Thinness { least_width: neck else across, spots }
}

fn sliver_sight(piece: Piece, perimeter: Perimeter, limit: Int) -> Sight? {
  columns = regions.north_south_runs(piece.shape)

  // The edges that are met going north-south are kept transposed.
  sights = thin_places(piece.shape, perimeter.east_west, limit)
    + thin_places(regions.transposed(columns), perimeter.north_south, limit)
  sights.max_by(sight => sight.weight)
}

// A run that's narrower than a tile ends at an edge of the field, so every thin run is found.
fn thin_places(runs: [Rect], found: [Edge], limit: Int) -> List<Sight> {
  runs.filter(run => run.width() < limit).flat_map(run => {
    found.filter(edge => edge.strip.overlaps(run)).map(edge => edge.sight(run.width()))
  })
}
