// Floor sums for 16 of a polygon's edges at a time.
//
// This is the recursion of `floor_sum`, on whole numbers that are held in floats. It sums a line
// that's just left of the true edge. If no remainder on the way comes within the spread of its
// divisor, a line that's just to the right has the same quotients, and so the same sum. Then no
// grid point lies between the two, so the sum is exact, and the edge has no points on its border.

import cpu/simd512
import ../numbers/lanes { Lanes, block, fold_lanes, larger, zeros }
import ./crossings { Placing, parts }
import ./spots { Spots }

// An edge is clear if it's sure to pass through no point, and to end on no row.
internal data EdgeSums {
  // The clear edges' share of the count, for any part but the border.
  total: i128 = 0,
  // The positions of the other edges, in order.
  unclear: List<Int> = [],
}

// The polygon's inside is on the left of each edge, or on its right if the grid is mirrored.
internal simd fn EdgeSums.of(spots: Spots, placing: Placing, is_mirrored: Bool) -> EdgeSums {
  claim are_rising(result.unclear, spots.size)

  simd512.enable()
  turn = if is_mirrored { -1.0 } else { 1.0 }
  var sums = EdgeSums {}
  for first in 0..spots.size by block {
    corners = spots.block_from(first)
    var count = zeros, slope = zeros, offset = zeros, total = zeros
    var spread = zeros, weight = zeros, slack = [F64.infinity(); block]
    for lane in 0..block {
      edge = placing.crossings(corners[lane], corners[lane + 1])
      count[lane] = if edge.is_usable { edge.rows } else { 0.0 }
      slope[lane] = if edge.is_usable { edge.slope } else { 0.0 }

      // The extra half changes no quotient, and keeps rounding from changing one.
      offset[lane] = if edge.is_usable { edge.offset + 0.5 } else { 0.5 }
      spread[lane] = if edge.is_usable { edge.spread } else { F64.infinity() }
      total[lane] = edge.rows.mul_add(edge.column, edge.rows)
      weight[lane] = if edge.goes_down { -turn } else { turn }
    }

    add_floor_sums(count, slope, offset, edit total, edit slack)

    var unclear: u32 = 0
    for lane in 0..block {
      is_clear = slack[lane] > spread[lane]
      unclear |= if is_clear { 0 } else { u32(1) << lane }
      total[lane] = if is_clear { total[lane] * weight[lane] } else { 0.0 }
    }

    // They're whole numbers of less than 2^48, so they add up exactly.
    sums.total += Int(fold_lanes(total, (a, b) => a + b))
    if unclear != 0 { sums.note_unclear(first, spots.size, unclear) }
  }

  sums
}

// Adds (slope * i + offset) / parts, rounded down, to the total for each i in 0..count. It lowers
// the slack to the least by which a remainder falls short of its divisor.
inline fn add_floor_sums(
  take count: Lanes,
  take slope: Lanes,
  take offset: Lanes,
  edit total: Lanes,
  edit slack: Lanes,
) {
  var divisor = [parts; block], inverse = [1.0 / parts; block]
  loop {
    var unfinished: u32 = 0
    for lane in 0..block {
      // The whole parts of the slope and the offset make a staircase, whose area has a formula. The
      // slope is taken to the nearest, and a line that then goes down is summed from its other end.
      (terms, last, unit) = (count[lane], count[lane] - 1.0, divisor[lane])
      rise = (slope[lane] * inverse[lane]).round_half_even()
      lean = (-rise).mul_add(unit, slope[lane])
      lowest = if lean < 0.0 { lean.mul_add(last, offset[lane]) } else { offset[lane] }
      base = (lowest * inverse[lane]).floor()
      start = (-base).mul_add(unit, lowest)
      total[lane] = terms.mul_add((0.5 * last).mul_add(rise, base), total[lane])

      // What's left is under a shallow line. Seen from the side, the same points are under a steep
      // one, which has at most about half as many terms.
      top = lean.abs().mul_add(terms, start)
      count[lane] = (top * inverse[lane]).floor()
      offset[lane] = (-count[lane]).mul_add(unit, top)
      (slope[lane], divisor[lane]) = (unit, larger(lean.abs(), 1.0))
      inverse[lane] = 1.0 / divisor[lane]

      // A lane that had no terms has finished, and its remainders mean nothing.
      room = unit - larger(start, offset[lane])
      slack[lane] = if (terms > 0.0) & (room < slack[lane]) { room } else { slack[lane] }
      unfinished |= if count[lane] > 0.0 { u32(1) << lane } else { 0 }
    }

    if unfinished == 0 { return }
  }
}

fn EdgeSums.note_unclear(edit self, first: Int, edges: Int, unclear: u32) {
  proved require 0 <= first <= edges, are_rising(@unclear, first)
  claim are_rising(@unclear, min(first + block, edges))

  for lane in 0..min(block, edges - first) {
    if (unclear >> lane) & 1 == 1 { @unclear.push(first + lane) }
  }
}

// The positions are in order, with none twice, and are all in 0..end.
internal spec fn are_rising(positions: [Int], end: Int) -> Bool {
  every later, position in positions {
    0 <= position < end and every earlier in 0..later { positions[earlier] < position }
  }
}
