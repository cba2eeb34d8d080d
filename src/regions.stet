// A region is any square-cornered shape, kept as a list of rectangles that don't overlap.
import ./rects { Rect }

// How many of the rectangles have this point. In a region, that's 0 or 1.
pub spec fn cover(region: [Rect], x: Int, y: Int) -> Int {
  region.count(rect => rect.west <= x < rect.east and rect.south <= y < rect.north)
}

pub fn has(region: [Rect], x: Int, y: Int) -> Bool { region.any(rect => rect.has(x, y)) }
pub fn area(region: [Rect]) -> Int { region.sum(rect => rect.area()) }

// The y of each point that the region has at this x.
pub fn column(region: [Rect], x: Int) -> List<Int> {
  claim every y: Int { result.has(y) == (cover(region, x, y) > 0) }

  var found = List<Int>()
  for rect in region {
    if not (rect.west <= x < rect.east) { continue }

    spec before = found
    for next in rect.south..rect.north {
      invariant every y: Int { found.has(y) == (before.has(y) or rect.south <= y < next) }

      found.push(next)
    }
  }

  found
}

pub fn transposed(region: [Rect]) -> List<Rect> {
  claim every x: Int, y: Int { cover(result, x, y) == cover(region, y, x) }
  claim result.size == region.size
  claim every i, rect in region { result[i] == rect.transposed() }

  region.map(rect => rect.transposed())
}

pub fn overlap(a: [Rect], b: [Rect]) -> Bool { a.any(one => b.any(other => one.overlaps(other))) }
pub fn adjoin(a: [Rect], b: [Rect]) -> Bool { a.any(one => b.any(other => one.adjoins(other))) }

// A point that's well inside the region, whatever its shape: the middle of its largest rectangle.
pub fn middle(region: [Rect]) -> (Int, Int) {
  largest = region.max_by(rect => rect.area()) else panic("a shape is never empty")
  (largest.west + largest.width() / 2, largest.south + largest.height() / 2)
}

// Whether this is the smallest rectangle that holds the region.
pub spec fn is_bounds(box: Rect, region: [Rect]) -> Bool {
  (every rect in region { box.holds(rect) })
    and (any rect in region { rect.west == box.west })
    and (any rect in region { rect.south == box.south })
    and (any rect in region { rect.east == box.east })
    and (any rect in region { rect.north == box.north })
}

pub fn bounds(region: [Rect]) -> Rect {
  require not region.is_empty()
  claim is_bounds(result, region)

  var box = region[0]
  for rect in region {
    box = Rect {
      west: min(box.west, rect.west),
      south: min(box.south, rect.south),
      east: max(box.east, rect.east),
      north: max(box.north, rect.north),
    }
  }

  box
}

// Adds what's left of `rect` around `hole`, as up to four rectangles.
fn add_remainder(edit region: List<Rect>, rect: Rect, hole: Rect) {
  claim every x: Int, y: Int {
    cover(region, x, y) == cover(old region, x, y) + Int(rect.has(x, y) and not hole.has(x, y))
  }

  cut = rect.intersection(hole) else return region.push(rect)
  if rect.south < cut.south { region.push(Rect { ..rect, north: cut.south }) }
  if rect.west < cut.west { region.push(Rect { ..cut, west: rect.west, east: cut.west }) }
  if cut.east < rect.east { region.push(Rect { ..cut, west: cut.east, east: rect.east }) }
  if cut.north < rect.north { region.push(Rect { ..rect, south: cut.north }) }
}

fn subtract_one(region: [Rect], hole: Rect) -> List<Rect> {
  claim every x: Int, y: Int {
    cover(result, x, y) == if hole.has(x, y) { 0 } else { cover(region, x, y) }
  }

  var rest = List<Rect>()
  for rect in region { add_remainder(edit rest, rect, hole) }
  rest
}

// The holes may overlap each other.
pub fn subtract(region: [Rect], holes: [Rect]) -> List<Rect> {
  claim every x: Int, y: Int {
    cover(result, x, y) == if cover(holes, x, y) > 0 { 0 } else { cover(region, x, y) }
  }

  var rest = copy region
  for hole in holes { rest = subtract_one(rest, hole) }
  rest
}

// The region that the rectangles cover between them. They may overlap each other.
pub fn union(rects: [Rect]) -> List<Rect> {
  claim every x: Int, y: Int { cover(result, x, y) == Int(cover(rects, x, y) > 0) }

  var region = List<Rect>()
  for rect in rects { region.append(subtract([rect], region)) }
  region
}

// Whether the region has every point that's within `distance` of (x, y), both ways.
pub spec fn surrounds(region: [Rect], x: Int, y: Int, distance: Int) -> Bool {
  every u: Int, v: Int {
    if is_near(u, v, x, y, distance) { cover(region, u, v) > 0 }
  }
}

spec fn is_near(u: Int, v: Int, x: Int, y: Int, distance: Int) -> Bool {
  x - distance <= u <= x + distance and y - distance <= v <= y + distance
}

// The region without a border of this width. The border has square corners.
pub fn inset(region: [Rect], border: Size) -> List<Rect> {
  claim every x: Int, y: Int {
    cover(result, x, y) == if surrounds(region, x, y, border) { cover(region, x, y) } else { 0 }
  }

  if region.is_empty() { return [] }

  frame = bounds(region).grown(border, border)
  outside = subtract([frame], region)
  margins = outside.map(rect => rect.grown(border, border))
  prove every x: Int, y: Int {
    if cover(region, x, y) > 0 {
      (cover(margins, x, y) == 0) == surrounds(region, x, y, border)
    }
  } by {
    margins_are_near(outside, margins, border, x, y)
  }

  subtract(region, margins)
}

// A point is in a grown rectangle exactly when it's near a point of the original.
proof fn margins_are_near(rects: [Rect], margins: [Rect], border: Size, x: Int, y: Int) {
  require margins.size == rects.size
  require every i, rect in rects {
    margins[i].west == rect.west - border
      and margins[i].east == rect.east + border
      and margins[i].south == rect.south - border
      and margins[i].north == rect.north + border
  }

  claim every u: Int, v: Int {
    if is_near(u, v, x, y, border) and cover(rects, u, v) > 0 { cover(margins, x, y) > 0 }
  }

  claim if cover(margins, x, y) > 0 {
    any u: Int, v: Int { is_near(u, v, x, y, border) and cover(rects, u, v) > 0 }
  }

  if margins.find_where(m => m.west <= x < m.east and m.south <= y < m.north) is some(i) {
    u = max(rects[i].west, min(x, rects[i].east - 1))
    v = max(rects[i].south, min(y, rects[i].north - 1))
    prove is_near(u, v, x, y, border) and cover(rects, u, v) > 0
  }
}

// The same region, cut so that every rectangle runs from a west edge of the region to an east edge,
// and is as tall as it can be. They come from south to north, and then from west to east, so equal
// shapes give equal lists.
pub fn runs(region: [Rect]) -> List<Rect> {
  claim every x: Int, y: Int { cover(result, x, y) == cover(region, x, y) }

  if region.is_empty() { return [] }

  from_west = region.sorted_by(rect => rect.west)
  levels = levels_of(from_west)
  var found = List<Rect>(), latest = Map<(Int, Int), Int>()
  for i in 1..levels.size {
    invariant is_index_of(latest, found)
    invariant every x: Int, y: Int {
      cover(found, x, y) == if y < levels[i - 1] { cover(from_west, x, y) } else { 0 }
    }

    band = runs_between(from_west, levels[i - 1], levels[i])
    spec before = found
    for done, run in band {
      invariant is_index_of(latest, found)
      invariant every x: Int, y: Int {
        cover(found, x, y) == cover(before, x, y) + cover(band[..done], x, y)
      }

      if latest.get((run.west, run.east)) is some(below) and found[below].north == run.south {
        found[below] = Rect { ..found[below], north: run.north }
      } else {
        latest[(run.west, run.east)] = found.size
        found.push(run)
      }
    }
  }

  found
}

// Like `runs`, but each rectangle runs from a south edge to a north edge. They aren't transposed.
pub fn north_south_runs(region: [Rect]) -> List<Rect> { transposed(runs(transposed(region))) }

spec fn is_index_of(latest: Map<(Int, Int), Int>, found: [Rect]) -> Bool {
  every sides, at in latest {
    0 <= at < found.size and sides == (found[at].west, found[at].east)
  }
}

// The y of every south and north side, from south to north.
fn levels_of(region: [Rect]) -> List<Int> {
  claim every rect in region { result.has(rect.south) and result.has(rect.north) }
  claim every i, a in result {
    every j, b in result {
      if i < j { a < b }
    }
  }

  var levels = List<Int>()
  for rect in region {
    levels.push(rect.south)
    levels.push(rect.north)
  }

  levels.sort()
  levels.dedup()
  levels
}

// The runs in a band that has no rectangle's south or north side inside it.
fn runs_between(from_west: [Rect], south: Int, north: Int) -> List<Rect> {
  proved require every rect in from_west {
    not (south < rect.south < north) and not (south < rect.north < north)
  }

  claim every x: Int, y: Int {
    cover(result, x, y) == if south <= y < north { cover(from_west, x, y) } else { 0 }
  }

  var found = List<Rect>()
  for rect in from_west {
    invariant every run in found { run.south == south and run.north == north }

    if not (rect.south <= south < rect.north) { continue }

    var west = rect.west
    if found.last() is some(last) and last.east == rect.west {
      west = last.west
      _ = found.pop()
    }

    found.push(Rect { west, south, east: rect.east, north })
  }

  found
}

// Splits a region into the parts that hang together.
pub fn islands(region: [Rect]) -> List<List<Rect>> {
  claim every x: Int, y: Int {
    result.sum(island => cover(island, x, y)) == cover(region, x, y)
  }

  var found = List<List<Rect>>()
  for rect in region { found = joined_by(found, rect) }

  found
}

// Adds a rectangle, which makes one island with all those that it adjoins.
fn joined_by(found: [List<Rect>], rect: Rect) -> List<List<Rect>> {
  claim every x: Int, y: Int {
    result.sum(island => cover(island, x, y))
      == found.sum(island => cover(island, x, y)) + Int(rect.has(x, y))
  }

  var apart = List<List<Rect>>(), joined = List<Rect>()
  for done, island in found {
    invariant every x: Int, y: Int {
      apart.sum(each => cover(each, x, y)) + cover(joined, x, y)
        == found[..done].sum(each => cover(each, x, y))
    }

    if adjoin(island, [rect]) { joined.extend(island) } else { apart.push(island) }
  }

  joined.push(rect)
  apart.push(joined)
  apart
}
