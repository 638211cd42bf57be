// Shows that a polygon of few corners is simple, by trying every pair of its edges in floats. With
// 16 pairs at a time and nothing to sort, that's quicker than a sweep.

import cpu/simd512
import ../numbers/lanes { block }
import ../plane { Direction }
import ./spots { Spots }

const most_corners = 128

// Each edge is tried with those up to halfway around, so the lists go on for that much more.
const room = most_corners + most_corners / 2 + 2 * block

type Lanes = [F32; block]

// The corners are scaled to within 1 of 0. Moving each by up to 1 along x and y changes a gap, or
// an edge's share of the area, by less than this.
const error_per_blur = 80.0

// In roundings of 2^-24, that's 80 for the corners' own, and under 280 for working out a gap or
// adding up a share.
const float_error = 360.0 / F64(1 << 24)

// Returns which way the corners go, if the polygon is surely simple. Returns none if it has too
// many corners, or if two edges come close to meeting.
internal simd fn direction_if_clear(spots: Spots) -> Direction? {
  simd512.enable()
  size = spots.size
  if size > most_corners { return none }

  (low, high) = (spots.low, spots.high)
  (center_x, center_y) = ((low.x + high.x) >> 1, (low.y + high.y) >> 1)
  scale = 1.0 / F64(max(max(high.x - center_x, high.y - center_y), 1))
  blur = spots.blur * scale
  if blur > 1.0 { return none }
  error = F32(float_error + error_per_blur * blur)

  var xs = [F32(0); room], ys = [F32(0); room]
  for first in 0..size by block {
    corners = spots.block_from(first)
    for lane in 0..block {
      xs[first + lane] = F32(F64(corners[lane].x - center_x) * scale)
      ys[first + lane] = F32(F64(corners[lane].y - center_y) * scale)
    }
  }

  for first in 0..=size / 2 by block {
    repeat_block(edit xs, first, size + first)
    repeat_block(edit ys, first, size + first)
  }

  var areas: Lanes = [0.0; block], doubts: u32 = 0
  for first in 0..size by block {
    gaps = least_gaps(xs[first..], ys[first..], size / 2)
    for lane in 0..block {
      at = first + lane
      is_edge = i32(lane) < i32(size - first)
      areas[lane] += if is_edge { cross(xs[at], ys[at], xs[at + 1], ys[at + 1]) } else { 0.0 }
      doubts |= if is_edge & (gaps[lane] <= error) { u32(1) << lane } else { 0 }
    }
  }

  // If neighboring edges overlap, then two others touch, or it's a triangle with no area.
  area = areas.sum()
  if doubts != 0 or area.abs() <= F32(size) * error { return none }
  if area > 0.0 { :counterclockwise } else { :clockwise }
}

inline fn repeat_block(edit list: [F32; room], from: Int, to: Int) {
  var lanes: Lanes = [0.0; block]
  for lane in 0..block { lanes[lane] = list[from + lane] }
  for lane in 0..block { list[to + lane] = lanes[lane] }
}

inline fn cross(x: F32, y: F32, other_x: F32, other_y: F32) -> F32 {
  x.mul_add(other_y, -(y * other_x))
}

// Tries each of the first edges with those from 2 to `furthest` places further on. Two edges have a
// positive gap if both ends of either are on one side of the other's line.
inline fn least_gaps(xs: [F32], ys: [F32], furthest: Int) -> Lanes {
  require xs.size > furthest + block, ys.size > furthest + block, furthest >= 1

  // The edge starts at `from`, and the other starts at `near` from there, on this `side` of it.
  var from_x: Lanes = [0.0; block], from_y: Lanes = [0.0; block]
  var step_x: Lanes = [0.0; block], step_y: Lanes = [0.0; block]
  var near_x: Lanes = [0.0; block], near_y: Lanes = [0.0; block]
  var sides: Lanes = [0.0; block], gaps: Lanes = [1.0; block]
  for lane in 0..block {
    (from_x[lane], from_y[lane]) = (xs[lane], ys[lane])
    (step_x[lane], step_y[lane]) = (xs[lane + 1] - xs[lane], ys[lane + 1] - ys[lane])
    (near_x[lane], near_y[lane]) = (xs[lane + 2] - xs[lane], ys[lane + 2] - ys[lane])
    sides[lane] = cross(step_x[lane], step_y[lane], near_x[lane], near_y[lane])
  }

  for end in 3..furthest + 2 {
    for lane in 0..block {
      (far_x, far_y) = (xs[end + lane] - from_x[lane], ys[end + lane] - from_y[lane])
      side = cross(step_x[lane], step_y[lane], far_x, far_y)

      // For each edge, the sum of the sides that the other's ends are on. They differ by `change`.
      change = side - sides[lane]
      mine = (side + sides[lane]).abs()
      yours = cross(near_x[lane], near_y[lane], far_x, far_y).mul_add(2.0, -change).abs()
      gap = (if mine > yours { mine } else { yours }) - change.abs()
      gaps[lane] = if gap < gaps[lane] { gap } else { gaps[lane] }
      (near_x[lane], near_y[lane], sides[lane]) = (far_x, far_y, side)
    }
  }

  gaps
}
