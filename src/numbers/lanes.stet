// Helpers for code that works on a block of edges at a time, with one in each lane of a vector.

pub const block = 16

pub type Lanes = [F64; block]

pub const zeros = [0.0; block]

// Unlike `max` and `min`, these make no promise about NaN, which lets each be one instruction.
pub inline fn larger(a: F64, b: F64) -> F64 {
  if a > b { a } else { b }
}

pub inline fn smaller(a: F64, b: F64) -> F64 {
  if a < b { a } else { b }
}

// Joins all the lanes, in no particular order.
pub inline fn fold_lanes(lanes: Lanes, join: fn(F64, F64) -> F64) -> F64 {
  var halves = [0.0; block / 2], quarters = [0.0; block / 4]
  for at in 0..block / 2 { halves[at] = join(lanes[at], lanes[at + block / 2]) }
  for at in 0..block / 4 { quarters[at] = join(halves[at], halves[at + block / 4]) }
  join(join(quarters[0], quarters[2]), join(quarters[1], quarters[3]))
}
