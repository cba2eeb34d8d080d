// Why counting whole stripes gives the same length of tile as counting millimeters.
part of patterns

pub proof fn division_is(n: Int, divisor: Int, quotient: Int, rest: Int) {
  require 0 <= rest < divisor, n == quotient * divisor + rest
  claim n.floor_div(divisor) == quotient and n.floor_mod(divisor) == rest
}

// How much tile there is within this distance of the start of a stripe.
spec fn from_origin(size: Int, pitch: Int, distance: Int) -> Int {
  if pitch <= 0 { return 0 }

  distance.floor_div(pitch) * size + min(distance.floor_mod(pitch), size)
}

proof fn one_further(size: Int, pitch: Int, distance: Int) {
  require 0 < size <= pitch
  claim from_origin(size, pitch, distance + 1)
    == from_origin(size, pitch, distance) + Int(distance.floor_mod(pitch) < size)
}

proof fn count_by_stripes(origin: Int, size: Int, pitch: Int, from: Int, to: Int) {
  require 0 < size <= pitch, from <= to
  decreases to - from
  claim tile_between(origin, size, pitch, from, to)
    == from_origin(size, pitch, to - origin) - from_origin(size, pitch, from - origin)

  if from < to {
    count_by_stripes(origin, size, pitch, from, to - 1)
    one_further(size, pitch, to - 1 - origin)
  }
}

// A stretch has the least tile when it starts with a joint.
proof fn joint_first_is_least(origin: Int, size: Int, pitch: Int, from: Int, to: Int) {
  require 0 < size <= pitch, from <= to
  claim (to - from).floor_div(pitch) * size + max((to - from).floor_mod(pitch) - (pitch - size), 0)
    <= tile_between(origin, size, pitch, from, to)

  count_by_stripes(origin, size, pitch, from, to)
  stripes = (from - origin).floor_div(pitch) + (to - from).floor_div(pitch)
  rest = (from - origin).floor_mod(pitch) + (to - from).floor_mod(pitch)
  if rest < pitch {
    division_is(to - origin, pitch, stripes, rest)
  } else {
    division_is(to - origin, pitch, stripes + 1, rest - pitch)
  }
}
