import ./houses { House }
import ./plans { Heading, Tile }
import ./rects { Rect }
import ./wishes { Coordinate, Request, Requests, alignments_for, slow_distance, slow_kept }

// Its rows start at y = 0 and 303, and their tiles at x = 0 and 301.
const bricks = Pattern {
  tile: Tile { length: 600, width: 300 },
  joint: 3,
  stagger: :half,
  heading: :east_west,
  along: 0,
  across: 0,
}

fn room(west: Int, south: Int, east: Int, north: Int) -> Anchor {
  Anchor { kind: :room, name: "a", outer: Rect { west, south, east, north } }
}

fn off(wish: Wish) -> Int { distance_off(wish, bricks, 5) }

test "half a millimeter off center counts as none" {
  expect [597, 598, 599, 600, 601, 602].map(east => off(:center(:tile, :x, room(0, 0, east, 9))))
    == [1, 1, 0, 0, 0, 1]
}

test "a place goes by the row that has its middle, or the joint just north of that row" {
  expect [600, 605, 606].map(north => off(:full(:west, room(-5, 0, 900, north)))) == [0, 0, 301]
  expect [0, -1].map(south => off(:full(:west, room(-5, south - 9, 900, 9)))) == [0, 301]
}

test "full tiles start inside a room, and outside a cabinet" {
  expect off(:full(:north, room(0, -900, 9, 305))) == 0
  expect off(:full(:north, Anchor { ..room(0, -900, 9, 298), kind: :cabinet })) == 0
}

test "the nearest corner to a laid tile needn't be in the nearest row" {
  expect off(:laid(301, 303)) == 0
  expect off(:laid(299, 100)) == 203
}

test "any position is as far off as the model finds" (
  house: House,
  request: Request,
  heading: Heading,
  along: Coordinate,
  across: Coordinate,
  is_mirrored: Bool,
) {
  pattern = Pattern { ..house.pattern(heading, along, across), is_mirrored }
  wish = request.alignment(house, 1).wish
  expect distance_off(wish, pattern, house.gap) == slow_distance(wish, pattern, house.gap)
}

test "the slides are exactly those that keep the most alignments, from the first on" (
  house: House,
  requests: Requests,
  heading: Heading,
  is_mirrored: Bool,
) {
  base = Pattern { ..house.pattern(heading, 0, 0), is_mirrored }
  wanted = alignments_for(house, requests)
  slides = slides_keeping(wanted, base, house.gap)
  var count = 0
  for along in 0..base.tile.length + base.joint {
    for across in 0..base.stagger.rows * (base.tile.width + base.joint) {
      kept = slow_kept(wanted, Pattern { ..base, along, across }, house.gap)
      expect kept <= slides.kept
      expect regions.has(slides.region, along, across) == (kept == slides.kept)
      count += Int(kept == slides.kept)
    }
  }

  expect count > 0 and count == regions.area(slides.region)
}

test "`either` names the nearer middle, and the tile if they're as far off once that's rounded" {
  close = Pattern { ..bricks, joint: 1 }  // The middles are at x = 300 and 600.5.

  // From x = 450.5, they're 150.5 and 150 mm away.
  expect [900, 901, 902].map(east => nearer_middle(:x, room(0, 0, east, 9), close, 5))
    == [:tile, :tile, :joint]
}
