// Floor sums for 16 of a polygon's edges at a time.
//
// This is the recursion of `floor_sum`, on whole numbers that are held in floats. It sums a line
// that's just left of the true edge. If no remainder on the way comes within the spread of its
// divisor, a line that's just to the right has the same quotients, and so the same sum. Then no
// grid point lies between the two, so the sum is exact, and the edge has no points on its border.

import hint
import cpu/simd512
import ./crossings { Placing, parts }
import ./spots { Spots, block }

// An edge is clear if it's sure to pass through no point, and to end on no row.
internal data EdgeSums {
  // The clear edges' share of the count, for any part but the border.
  total: i128 = 0,
  // The positions of the other edges, in order.
  unclear: List<Int> = [],
}

type Lanes = [F64; block]

const zeros = [0.0; block]

// The polygon's inside is on the left of each edge, or on its right if the grid is mirrored.
internal simd fn EdgeSums.of(spots: Spots, take placing: Placing, is_mirrored: Bool) -> EdgeSums {
  simd512.enable()
  var sums = EdgeSums {}
  for done in 0..spots.size by block {
    // The last block starts early enough to be whole, and skips the edges that are done.
    first = min(done, spots.padded.size - block - 1)
    corners = spots.padded[first..first + block + 1]

    var count = zeros, slope = zeros, offset = zeros, total = zeros
    var spread = zeros, slack = zeros, weight = zeros
    for lane in 0..block {
      edge = placing.crossings(corners[lane], corners[lane + 1])
      is_wanted = (done <= first + lane) & (first + lane < spots.size)
      rows = if is_wanted & edge.is_usable { edge.rows } else { 0.0 }
      count[lane] = rows
      slope[lane] = if rows > 0.0 { edge.slope } else { 0.0 }

      // The extra half changes no quotient, and keeps rounding from changing one.
      offset[lane] = if rows > 0.0 { edge.offset + 0.5 } else { 0.5 }
      total[lane] = rows * ((rows - 1.0) * 0.5).mul_add(edge.rise, edge.column + 1.0)
      spread[lane] = if rows > 0.0 { edge.spread } else { 0.0 }
      slack[lane] = if is_wanted & (not edge.is_usable) { 0.0 } else { parts - offset[lane] }
      weight[lane] = if edge.goes_down == is_mirrored { 1.0 } else { -1.0 }
    }

    add_floor_sums(count, slope, offset, edit total, edit slack)

    var unclear: u32 = 0
    for lane in 0..block {
      is_clear = slack[lane] > spread[lane]
      unclear |= if is_clear { 0 } else { u32(1) << lane }
      total[lane] = if is_clear { total[lane] * weight[lane] } else { 0.0 }
    }

    sums.total += Int(add_up(total))
    if unclear != 0 { sums.note_unclear(first, unclear) }
  }

  sums
}

// Adds (slope * i + offset) / parts, rounded down, to the total for each i in 0..count. It lowers
// the slack to the least by which a remainder falls short of its divisor.
inline fn add_floor_sums(
  take count: Lanes,
  take slope: Lanes,
  take offset: Lanes,
  edit total: Lanes,
  edit slack: Lanes,
) {
  var divisor = [parts; block], inverse = [1.0 / parts; block]
  loop {
    var unfinished: u32 = 0
    for lane in 0..block {
      // Seen from the side, the points are under a steep line, whose divisor is this one's slope.
      top = slope[lane].mul_add(count[lane], offset[lane])
      height = (top * inverse[lane]).floor()
      rest = (-height).mul_add(divisor[lane], top)
      slack[lane] = lowered(slack[lane], divisor[lane] - rest, count[lane])

      // That line's whole parts make a staircase, whose area has a formula.
      next_divisor = if slope[lane] > 1.0 { slope[lane] } else { 1.0 }
      inverse[lane] = 1.0 / next_divisor
      rise = ((divisor[lane] + 0.5) * inverse[lane]).floor()
      base = (rest * inverse[lane]).floor()
      slope[lane] = (-rise).mul_add(next_divisor, divisor[lane])
      offset[lane] = (-base).mul_add(next_divisor, rest)
      total[lane] = height.mul_add(height.mul_add(0.5, -0.5).mul_add(rise, base), total[lane])
      slack[lane] = lowered(slack[lane], next_divisor - offset[lane], height)
      (count[lane], divisor[lane]) = (height, next_divisor)
      unfinished |= if height > 0.0 { u32(1) << lane } else { 0 }
    }

    if unfinished == 0 { return }
  }
}

// A lane whose count is 0 has finished, and its remainders mean nothing.
inline fn lowered(slack: F64, room: F64, count: F64) -> F64 {
  if (count > 0.0) & (room < slack) { room } else { slack }
}

// The lanes are whole numbers of less than 2^48, so they can be added in any order.
inline fn add_up(lanes: Lanes) -> F64 {
  var halves = [0.0; block / 2], quarters = [0.0; block / 4]
  for at in 0..block / 2 { halves[at] = lanes[at] + lanes[at + block / 2] }
  for at in 0..block / 4 { quarters[at] = halves[at] + halves[at + block / 4] }
  quarters.sum()
}

fn EdgeSums.note_unclear(edit self, first: Int, unclear: u32) {
  hint.no_inline()
  for lane in 0..block {
    if (unclear >> lane) & 1 == 1 { @unclear.push(first + lane) }
  }
}
