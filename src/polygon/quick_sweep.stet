// Shamos and Hoey's sweep in machine integers, which says only whether a polygon is simple.
//
// A large polygon is cut into level strips, which are swept side by side. A strip's first edges can
// be put in order so long as none have met further down, and if some have, a lower strip says so.

import parallel
import ../plane { Direction }
import ./spots { Spot, Spots }

const corners_per_strip = 4_096
const most_strips = 8
const samples_per_strip = 32

// Each corner takes time for every edge at its height. With more than this, the plain sweep is
// quicker.
const most_level_edges = 1 << 18

// Returns which way the corners go if the polygon is simple, unless too many of its edges are level
// with each other. The spots have to be exact.
internal fn direction_if_simple(spots: Spots) -> Direction? {
  if spots.size > i32.max_value() { return none }
  direction_by_strips(spots.ring(), (spots.size / corners_per_strip).clamp(1, most_strips))
}

internal fn direction_by_strips(ring: [Spot], strips: Int) -> Direction? {
  require ring.size >= 4, strips >= 1

  is_simple = if strips == 1 {
    is_clear_between(ring, Int.min_value(), Int.max_value())
  } else {
    levels = strip_levels(ring, strips)
    parallel
      .filled_by(strips, at => is_clear_between(ring, levels[at], levels[at + 1]))
      .all(is_clear => is_clear)
  }

  if not is_simple { return none }

  // The outline can't bend inward at its lowest corner, so the turn there gives its direction.
  var lowest = 1
  for at in 2..ring.size {
    if is_lower(ring[at], ring[lowest]) { lowest = at }
  }

  next = ring[lowest % (ring.size - 1) + 1]
  if turn(ring[lowest - 1], ring[lowest], next) < 0 { :clockwise } else { :counterclockwise }
}

// Returns heights that have about as many corners between each two.
fn strip_levels(ring: [Spot], strips: Int) -> List<Int> {
  samples = strips * samples_per_strip
  heights = List<Int>.filled_by(samples, at => ring[at * ring.size / samples].y).sorted()
  var levels = List.filled_by(strips, at => heights[at * samples_per_strip])
  levels[0] = Int.min_value()
  levels.push(Int.max_value())
  levels
}

inline fn is_lower(a: Spot, b: Spot) -> Bool { (a.y < b.y) | ((a.y == b.y) & (a.x < b.x)) }

// This is positive if going from a to b to c turns left.
inline fn turn(a: Spot, b: Spot, c: Spot) -> i128 {
  i128(b.x - a.x) * (c.y - a.y) - i128(b.y - a.y) * (c.x - a.x)
}

// Twice the position of the corner that an edge starts at, plus 1 if it goes down from there.
type Edge = u32

inline fn edge_from(at: Int, goes_down: Bool) -> Edge { Edge(2 * at + Int(goes_down)) }
inline fn bottom(ring: [Spot], edge: Edge) -> Spot { ring[(Int(edge) + 1) >> 1] }
inline fn top(ring: [Spot], edge: Edge) -> Spot { ring[(Int(edge ^ 1) + 1) >> 1] }

// This is positive for a spot on the edge's left.
inline fn side(ring: [Spot], edge: Edge, spot: Spot) -> i128 {
  turn(bottom(ring, edge), top(ring, edge), spot)
}

// Compares two edges that have a height in common, at the higher of their bottoms.
fn starts_left_of(ring: [Spot], a: Edge, b: Edge) -> Bool {
  if bottom(ring, a) == bottom(ring, b) { return side(ring, b, top(ring, a)) > 0 }
  if is_lower(bottom(ring, b), bottom(ring, a)) {
    side(ring, b, bottom(ring, a)) > 0
  } else {
    side(ring, a, bottom(ring, b)) < 0
  }
}

// Whether two edges are still in this order at the lower of their tops, or else end together.
inline fn stay_apart(ring: [Spot], left: Edge, right: Edge) -> Bool {
  (left_top, right_top) = (top(ring, left), top(ring, right))
  (is_lower(left_top, right_top) & (side(ring, right, left_top) > 0))
    | (is_lower(right_top, left_top) & (side(ring, left, right_top) < 0))
    | ((left_top.x == right_top.x) & (left_top.y == right_top.y))
}

// Sweeps the corners whose heights are from `low` up to `high`. It keeps the edges at the current
// height in order from left to right, and tests each two that become neighbors.
simd fn is_clear_between(ring: [Spot], low: Int, high: Int) -> Bool {
  size = ring.size - 1
  var upward = List<u32>(), active = List<Edge>()
  for at in 0..size {
    (here, next) = (ring[at].y, ring[at + 1].y)
    if (low <= here) & (here < high) { upward.push(u32(at)) }
    if (here < low) != (next < low) { active.push(edge_from(at, next < here)) }
  }

  if active.size > most_level_edges { return false }
  active.sort_with((a, b) => starts_left_of(ring, a, b))
  sort_upward(ring, edit upward)
  for rank, position in upward {
    at = Int(position)
    (corner, before) = (ring[at], if at == 0 { size - 1 } else { at - 1 })
    if rank > 0 and ring[upward[rank - 1]] == corner { return false }

    (comes_down, goes_down) = (is_lower(corner, ring[before]), is_lower(ring[at + 1], corner))
    (arriving, leaving) = (edge_from(before, comes_down), edge_from(at, goes_down))
    if comes_down == goes_down {
      // The outline goes on past this corner, so one edge takes the other's place.
      (lower, upper) = if goes_down { (leaving, arriving) } else { (arriving, leaving) }
      place = find_edge(active, lower) else return false
      active[place] = upper
      if not (is_clear_at(ring, active, place) & is_clear_at(ring, active, place + 1)) {
        return false
      }
    } else if goes_down {
      // Both edges end here.
      found = find_edge(active, arriving) else return false
      place = found - Int(active.get(found + 1) != leaving)
      if place < 0 or (active[place] != leaving and active[place + 1] != leaving) { return false }
      active.remove_range(place, place + 2)
      if not is_clear_at(ring, active, place) { return false }
    } else {
      // Both edges start here.
      if active.size >= most_level_edges { return false }
      place = edges_left_of(ring, active, corner)
      if place < active.size and side(ring, active[place], corner) == 0 { return false }
      order = side(ring, arriving, ring[at + 1])
      if order == 0 { return false }
      moved = active.size - place
      active.grow_by(2, 0)
      active.copy_items(place, place + 2, moved)
      active[place + Int(order > 0)] = arriving
      active[place + Int(order < 0)] = leaving
      if not (is_clear_at(ring, active, place) & is_clear_at(ring, active, place + 2)) {
        return false
      }
    }
  }

  true
}

// Tests the edge at this place against the one before it, if there are both.
inline fn is_clear_at(ring: [Spot], active: [Edge], place: Int) -> Bool {
  place == 0 or place == active.size or stay_apart(ring, active[place - 1], active[place])
}

inline fn find_edge(active: [Edge], wanted: Edge) -> Int? {
  for at in 0..active.size {
    if active[at] == wanted { return at }
  }

  none
}

inline fn edges_left_of(ring: [Spot], active: [Edge], corner: Spot) -> Int {
  active.partition_point(edge => side(ring, edge, corner) < 0)
}

fn sort_upward(ring: [Spot], edit corners: [u32]) {
  corners.sort_by_int(at => ring[at].y)
  var first = 0
  for end in 1..=corners.size {
    if end < corners.size and ring[corners[end]].y == ring[corners[first]].y { continue }
    if end - first > 1 { corners[first..end].sort_by_int(at => ring[at].x) }
    first = end
  }
}
