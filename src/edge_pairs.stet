// Shows that a polygon of few corners is simple, by trying every pair of its edges in floats. With
// 16 pairs at a time and nothing to sort, that's quicker than a sweep.

import cpu/simd512
import ./plane { Direction }
import ./spots { Spots }

const most_corners = 128
const lanes = 16

// Each edge is tried with those up to halfway around, so the lists go on for that much more.
const room = most_corners + most_corners / 2 + lanes

// The corners are scaled to within 1 of 0. A gap then has less than 170 roundings of 2^-24 each,
// and an edge's share of the area has less than 250, counting those of adding it up.
const float_error = 256.0 / F64(1 << 24)

// Moving each corner by up to 1 along x and y changes a gap or a share by less than this.
const error_per_blur = 128.0

// Returns which way the corners go, if the polygon is surely simple. Returns none if it has too
// many corners, or if two edges come close to meeting.
internal simd fn direction_if_clear(spots: Spots) -> Direction? {
  simd512.enable()
  size = spots.size
  if size > most_corners { return none }

  (low, high) = (spots.low, spots.high)
  (center_x, center_y) = ((low.x + high.x) >> 1, (low.y + high.y) >> 1)
  scale = 1.0 / F64(max(max(high.x - center_x, high.y - center_y), 1))
  blur = spots.blur * scale
  if blur > 1.0 { return none }
  error = F32(float_error + error_per_blur * blur)

  var xs = [F32(0); room], ys = [F32(0); room]
  for at, spot in spots.ring() {
    xs[at] = F32(F64(spot.x - center_x) * scale)
    ys[at] = F32(F64(spot.y - center_y) * scale)
  }

  for at in size + 1..=size + size / 2 { (xs[at], ys[at]) = (xs[at - size], ys[at - size]) }

  var areas = [F32(0); lanes], doubts: u32 = 0
  for first in 0..size by lanes {
    var gaps = [F32(1); lanes]
    for second in first + 2..=first + size / 2 {
      for lane in 0..lanes {
        gap = edge_at(xs, ys, first + lane).gap(edge_at(xs, ys, second + lane))
        gaps[lane] = if gap < gaps[lane] { gap } else { gaps[lane] }
      }
    }

    for lane in 0..lanes {
      edge = edge_at(xs, ys, first + lane)
      is_edge = i32(lane) < i32(size - first)
      areas[lane] += if is_edge { edge.cross(edge.sum_x, edge.sum_y) } else { 0.0 }
      doubts |= u32(is_edge & (gaps[lane] <= error))
    }
  }

  // If neighboring edges overlap, then two others touch, or it's a triangle with no area.
  area = areas.sum()
  if doubts != 0 or area.abs() <= F32(size) * error { return none }
  if area < 0.0 { :counterclockwise } else { :clockwise }
}

// The difference of an edge's ends, and their sum.
data Edge { step_x: F32, step_y: F32, sum_x: F32, sum_y: F32 }

inline fn edge_at(xs: [F32; room], ys: [F32; room], at: Int) -> Edge {
  Edge {
    step_x: xs[at + 1] - xs[at],
    step_y: ys[at + 1] - ys[at],
    sum_x: xs[at + 1] + xs[at],
    sum_y: ys[at + 1] + ys[at],
  }
}

inline fn Edge.cross(self, x: F32, y: F32) -> F32 { @step_x * y - @step_y * x }

// This is positive if both ends of either edge are on one side of the other's line.
inline fn Edge.gap(self, other: Edge) -> F32 {
  (x, y) = (other.sum_x - @sum_x, other.sum_y - @sum_y)
  (mine, yours) = (@cross(x, y).abs(), other.cross(x, y).abs())
  (if mine > yours { mine } else { yours }) - @cross(other.step_x, other.step_y).abs()
}
