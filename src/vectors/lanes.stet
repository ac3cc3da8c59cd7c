// Vectors of sixteen 32-bit numbers. In a `simd fn`, a loop over one becomes vector instructions.
import masks { Lane16 }
import ../model/court { Center, Coordinate }

pub const lane_count = 16

pub type Floats = [F32; lane_count]
pub type Integers = [i32; lane_count]
pub type Coordinates = [Coordinate; lane_count]
pub type Centers = [Center; lane_count]

pub const zeros: Floats = [0; lane_count]

pub inline fn floats(value: fn(Lane16) -> F32) -> Floats {
  var vector = [F32(0); lane_count]
  for k in 0..lane_count { vector[k] = value(k) }
  vector
}

pub inline fn integers(value: fn(Lane16) -> i32) -> Integers {
  var vector = [i32(0); lane_count]
  for k in 0..lane_count { vector[k] = value(k) }
  vector
}

pub inline fn sizes(value: fn(Lane16) -> Size) -> [Size; lane_count] {
  var vector: [Size; lane_count] = [0; lane_count]
  for k in 0..lane_count { vector[k] = value(k) }
  vector
}

// These take one instruction each. `min` and `max` take three, to handle NaNs and signed zeros.
pub inline fn lesser(a: F32, b: F32) -> F32 {
  if a < b { a } else { b }
}

pub inline fn greater(a: F32, b: F32) -> F32 {
  if a > b { a } else { b }
}

pub inline fn least(vector: Floats) -> F32 { fold(vector, lesser) }
pub inline fn greatest(vector: Floats) -> F32 { fold(vector, greater) }

inline fn fold(vector: Floats, join: fn(F32, F32) -> F32) -> F32 {
  eight = floats(k => join(vector[k], vector[k ^ 8]))
  four = floats(k => join(eight[k], eight[k ^ 4]))
  two = floats(k => join(four[k], four[k ^ 2]))
  join(two[0], two[1])
}

pub proof fn ends_are_bounds(vector: Floats, low: F32, high: F32) {
  require every k in 0..lane_count { low <= vector[k] <= high }

  claim low <= least(vector) <= high and every k in 0..lane_count { least(vector) <= vector[k] }
  claim low <= greatest(vector) <= high
    and every k in 0..lane_count { vector[k] <= greatest(vector) }
}

test "a fold takes in every lane" {
  odd_one = each(0..lane_count)
  vector = floats(k => if k == odd_one { 5 } else { 1 })
  expect greatest(vector) == 5 and least(floats(k => -vector[k])) == -5
}
