// One endless pattern of tiles and joints, which all the rooms share.
part proofs/patterns

import ./plans { Heading, Stagger, Spacing, Tile }
import ./rects { Rect }
import ./regions { cover }

// `along` is measured in the direction of the rows, and `across` at right angles to them. Together
// they place the south-west corner of a tile in row 0.
pub data Pattern {
  tile: Tile,
  joint: Spacing,
  stagger: Stagger,
  heading: Heading,
  is_mirrored: Bool = false,  // Whether each row is staggered back from the last, and not forward.
  along: Int,
  across: Int,
}

// Stripes of tile with a joint after each. This is the pattern as it's met along one straight line.
pub data Stripes { origin: Int, size: Int, pitch: Int } where 0 < size <= pitch

// Which stripe this position is in, or is in the joint after.
pub fn Stripes.index_at(self, at: Int) -> Int { (at - @origin).floor_div(@pitch) }

pub fn Stripes.start(self, index: Int) -> Int {
  claim (result - @origin).floor_div(@pitch) == index and (result - @origin).floor_mod(@pitch) == 0

  @origin + index * @pitch
}

// How many millimeters from `from` up to `to` are tile, and not joint.
pub spec fn tile_between(origin: Int, size: Int, pitch: Int, from: Int, to: Int) -> Int {
  if pitch <= 0 { return 0 }

  range_list(from, to).count(at => (at - origin).floor_mod(pitch) < size)
}

pub fn Stripes.tile_length(self, from: Int, to: Int) -> Int {
  require from <= to
  claim result == tile_between(@origin, @size, @pitch, from, to)

  proof count_by_stripes(@origin, @size, @pitch, from, to)
  @tile_up_to(to) - @tile_up_to(from)
}

fn Stripes.tile_up_to(self, at: Int) -> Int {
  claim result == from_origin(@size, @pitch, at - @origin)

  @index_at(at) * @size + min((at - @origin).floor_mod(@pitch), @size)
}

// The least that `tile_length` can be, wherever the stripes start.
pub fn Stripes.least_tile_length(self, from: Int, to: Int) -> Int {
  require from <= to
  claim every origin: Int { result <= tile_between(origin, @size, @pitch, from, to) } by {
    joint_first_is_least(origin, @size, @pitch, from, to)
  }

  (length, joint) = (to - from, @pitch - @size)
  length.floor_div(@pitch) * @size + max(length.floor_mod(@pitch) - joint, 0)
}

pub fn Pattern.rows(self) -> Stripes {
  Stripes { origin: @across, size: @tile.width, pitch: @tile.width + @joint }
}

// The tiles in one row. A stagger is rounded down from row 0, so the rounding never adds up.
pub fn Pattern.row(self, index: Int) -> Stripes {
  claim result.origin == row_start(self, index.floor_mod(@stagger.rows))

  pitch = @tile.length + @joint
  row = index.floor_mod(@stagger.rows)
  steps = if @is_mirrored and row > 0 { @stagger.rows - row } else { row }
  Stripes { origin: @along + steps * pitch / @stagger.rows, size: @tile.length, pitch }
}

// How far along each row of the repeat starts from this whole tile, beginning with its own row.
// Rounding can make the steps differ by 1 mm.
pub fn Pattern.shifts_from(self, tile: Rect) -> List<Int> {
  first = @turned(tile)
  index = @rows().index_at(first.south)
  List.filled_by(@stagger.rows, step => {
    row = @row(index + step)
    (row.origin - first.west).floor_mod(row.pitch)
  })
}

// Swaps a rectangle between the floor's directions and the pattern's, in which rows run along x.
pub fn Pattern.turned(self, rect: Rect) -> Rect {
  match @heading {
    :east_west => rect
    :north_south => rect.transposed()
  }
}

// The tile that has this rectangle's south-west corner.
pub fn Pattern.tile_at(self, part: Rect) -> Rect {
  claim is_whole_tile(self, result)
  claim if is_in_one_tile(self, part) { result.holds(part) }

  corner = @turned(part)
  rows = @rows()
  index = rows.index_at(corner.south)
  row = @row(index)
  @turned(Rect.sized(row.start(row.index_at(corner.west)), rows.start(index), row.size, rows.size))
}

// Whether the pattern has tile at this point, and not joint.
pub spec fn is_tile(pattern: Pattern, x: Int, y: Int) -> Bool {
  if pattern.heading == :east_west {
    is_tile_in_rows(pattern, x, y)
  } else {
    is_tile_in_rows(pattern, y, x)
  }
}

spec fn is_tile_in_rows(pattern: Pattern, along: Int, across: Int) -> Bool {
  (into_length, into_width) = into_tile(pattern, along, across)
  into_length < pattern.tile.length and into_width < pattern.tile.width
}

// How far a point is from the corner of its tile, along the row and across it.
spec fn into_tile(pattern: Pattern, along: Int, across: Int) -> (Int, Int) {
  start = row_start(pattern, row_in_repeat(pattern, across))
  (
    (along - start).floor_mod(pattern.tile.length + pattern.joint),
    (across - pattern.across).floor_mod(pattern.tile.width + pattern.joint),
  )
}

// Which row of the pattern's repeat a line is in, or is in the joint after.
pub spec fn row_in_repeat(pattern: Pattern, across: Int) -> Int {
  (across - pattern.across).floor_div(pattern.tile.width + pattern.joint)
    .floor_mod(pattern.stagger.rows)
}

// Where a tile starts in that row.
pub spec fn row_start(pattern: Pattern, row: Int) -> Int {
  steps = (if pattern.is_mirrored { -row } else { row }).floor_mod(pattern.stagger.rows)
  pattern.along + steps * (pattern.tile.length + pattern.joint) / pattern.stagger.rows
}

// Whether the rectangle is exactly one of the pattern's tiles.
pub spec fn is_whole_tile(pattern: Pattern, rect: Rect) -> Bool {
  (width, height) = (rect.east - rect.west, rect.north - rect.south)
  if pattern.heading == :east_west {
    (width, height) == (pattern.tile.length, pattern.tile.width)
      and into_tile(pattern, rect.west, rect.south) == (0, 0)
  } else {
    (height, width) == (pattern.tile.length, pattern.tile.width)
      and into_tile(pattern, rect.south, rect.west) == (0, 0)
  }
}

// Whether one of the pattern's tiles has its south-west corner here.
pub spec fn is_corner(pattern: Pattern, x: Int, y: Int) -> Bool {
  (if pattern.heading == :east_west { into_tile(pattern, x, y) } else { into_tile(pattern, y, x) })
    == (0, 0)
}

// Whether the rectangle has no joint in it or through it, even one of no width.
pub spec fn is_in_one_tile(pattern: Pattern, rect: Rect) -> Bool {
  if pattern.heading == :east_west {
    fits_in_rows(pattern, rect.west, rect.south, rect.east, rect.north)
  } else {
    fits_in_rows(pattern, rect.south, rect.west, rect.north, rect.east)
  }
}

spec fn fits_in_rows(pattern: Pattern, west: Int, south: Int, east: Int, north: Int) -> Bool {
  (along, across) = into_tile(pattern, west, south)
  along + east - west <= pattern.tile.length and across + north - south <= pattern.tile.width
}

// Cuts a region along the joints, and leaves them out. Each rectangle that's left is in one tile.
pub fn Pattern.tiled_parts(self, region: [Rect]) -> List<Rect> {
  claim every x: Int, y: Int {
    cover(result, x, y) == if is_tile(self, x, y) { cover(region, x, y) } else { 0 }
  }

  claim every part in result { is_in_one_tile(self, part) }

  var parts = List<Rect>()
  for rect in region {
    parts.append(match @heading {
      :east_west => @parts_in_rows(rect)
      :north_south => regions.transposed(@parts_in_rows(rect.transposed()))
    })
  }

  parts
}

fn Pattern.parts_in_rows(self, rect: Rect) -> List<Rect> {
  claim every x: Int, y: Int {
    cover(result, x, y) == Int(rect.has(x, y) and is_tile_in_rows(self, x, y))
  }

  claim every part in result {
    fits_in_rows(self, part.west, part.south, part.east, part.north)
  }

  rows = @rows()
  var parts = List<Rect>(), south = rect.south
  while south < rect.north {
    invariant rect.south <= south
    invariant every x: Int, y: Int {
      cover(parts, x, y) == Int(rect.has(x, y) and y < south and is_tile_in_rows(self, x, y))
    }

    index = rows.index_at(south)
    north = min(rows.start(index) + rows.size, rect.north)
    if south < north {
      parts.append(@row(index).parts(Rect { ..rect, south, north }))
    }

    south = rows.start(index) + rows.pitch
  }

  parts
}

// Cuts a strip of one row at the joints between its tiles.
fn Stripes.parts(self, strip: Rect) -> List<Rect> {
  claim every x: Int, y: Int {
    cover(result, x, y) == Int(strip.has(x, y) and (x - @origin).floor_mod(@pitch) < @size)
  }

  claim every part in result {
    (part.south, part.north) == (strip.south, strip.north)
      and (part.west - @origin).floor_mod(@pitch) + part.east - part.west <= @size
  }

  var parts = List<Rect>(), west = strip.west
  while west < strip.east {
    invariant every x: Int, y: Int {
      cover(parts, x, y)
        == Int(strip.has(x, y) and x < west and (x - @origin).floor_mod(@pitch) < @size)
    }

    start = @start(@index_at(west))
    east = min(start + @size, strip.east)
    if west < east { parts.push(Rect { ..strip, west, east }) }
    west = start + @pitch
  }

  parts
}
