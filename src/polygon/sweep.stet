// Checks that a polygon is simple, in exact arithmetic of any size, and names two edges if it
// isn't.

part proofs/sweep

import ../numbers/geometry { Place, edges_meet, following, is_before, is_simple, turn }
import ../plane { Direction, Line, Vertex, height_is_the_turn }
import ./lineup { Lineup }
import ./polygon { BadPolygon }

// An edge as the sweep meets it, with its line going from its bottom corner to its top one.
data Edge { bottom: Int, top: Int, line: Line }

// No corner may be the same as the next. `names` has their positions in the caller's list.
internal fn direction_by_sweep(corners: [Vertex], names: [Int]) -> Direction fails BadPolygon {
  require corners.size >= 3, names.size == corners.size

  // A refusal names two edges that do meet, so a simple polygon is never refused.
  spec places = places_of(corners)
  claim if fails { not is_simple(places) }
  claim if fails :edges_meet(low, high) {
    any a in 0..names.size {
      any b in 0..names.size {
        names[a] == low and names[b] == high and edges_meet(places, a, b)
      }
    }
  }

  claim never fails :too_few_corners

  var upward = List.filled_by(corners.size, at => at)
  upward.sort_with((a, b) => corners[a].compare(corners[b]) < 0)
  if (same_corners(corners, upward) else sweep(corners, upward)) is some((a, b)) {
    fail :edges_meet(min(names[a], names[b]), max(names[a], names[b]))
  }

  // The outline can't bend inward at its lowest corner, so the turn there gives its direction.
  if turn_at(corners, upward[0]) < 0 { :clockwise } else { :counterclockwise }
}

// Returns 1 if the outline turns left at this corner, -1 if it turns right, and otherwise 0.
internal fn turn_at(corners: [Vertex], at: Int) -> Int {
  arriving = Line.through(corners[(at - 1).floor_mod(corners.size)], corners[at])
  arriving.side(corners[(at + 1) % corners.size])
}

// Returns two corners that are in the same place, if there are any.
fn same_corners(corners: [Vertex], upward: [Int]) -> (Int, Int)? {
  proved require corners.size >= 3, are_distinct(upward)
  claim if result is some((a, b)) { edges_meet(places_of(corners), a, b) }

  for at in 1..upward.size {
    (a, b) = (upward[at - 1], upward[at])
    if corners[a].compare(corners[b]) == 0 { return (a, b) }
  }

  none
}

fn edge_from(corners: [Vertex], at: Int) -> Edge {
  claim result.is_from(places_of(corners), at)

  next = (at + 1) % corners.size
  (bottom, top) = if corners[at].compare(corners[next]) < 0 { (at, next) } else { (next, at) }
  Edge { bottom, top, line: Line.through(corners[bottom], corners[top]) }
}

// Shamos and Hoey's sweep, which returns two edges that meet, if there are any. It goes up through
// the corners, and keeps the edges at that height in order from left to right. The first two that
// cross have to be neighbors just before they do, so no other pairs are tested.
fn sweep(corners: [Vertex], upward: [Int]) -> (Int, Int)? {
  proved require corners.size >= 3
  spec places = places_of(corners)
  claim if result is some((a, b)) { edges_meet(places, a, b) }

  edges = List.filled_by(corners.size, at => edge_from(corners, at))
  prove every at, edge in edges { edge.is_from(places, at) }
  var active = Lineup()
  for at in upward {
    corner = corners[at]
    active.move_past(edge => edges[edge].line.side(corner) < 0)
    while active.right() is some(edge) and edges[edge].line.side(corner) == 0 {
      if edges[edge].top != at {
        if not edges[edge].spans(corner, corners) { panic("an edge is dropped at its top") }
        proof corner_on_an_edge(places, edges[edge], edge, at)
        return (edge, at)
      }

      active.remove_right()
    }

    var starting = [(at - 1).floor_mod(edges.size), at].filter(edge => edges[edge].bottom == at)
    if starting is [first, second] {
      side = edges[first].line.side(corners[edges[second].top])
      if side == 0 {
        proof edges_start_together(places, edges[first], edges[second], first, at)
        return (first, second)
      }

      if side > 0 { starting.reverse() }
    }

    for edge in starting {
      if crossing(active.left(), edge, edges, corners) is some(pair) { return pair }
      active.add_left(edge)
    }

    if crossing(active.left(), active.right(), edges, corners) is some(pair) { return pair }
  }

  none
}

// Returns two neighbors in the sweep, if there are both and they cross.
fn crossing(left: Int?, right: Int?, edges: [Edge], corners: [Vertex]) -> (Int, Int)? {
  spec places = places_of(corners)
  proved require every at, edge in edges { edge.is_from(places, at) }
  claim if result is some((a, b)) { edges_meet(places, a, b) }

  (a, b) = (try left, try right)
  if edges[a].separates_ends(edges[b], corners) and edges[b].separates_ends(edges[a], corners) {
    proof edges_cross(places, edges[a], edges[b], a, b)
    return (a, b)
  }

  none
}

// Whether the sweep comes to a corner after the edge's bottom and before its top.
fn Edge.spans(self, corner: Vertex, corners: [Vertex]) -> Bool {
  corners[@bottom].compare(corner) < 0 and corner.compare(corners[@top]) < 0
}

fn Edge.separates_ends(self, other: Edge, corners: [Vertex]) -> Bool {
  claim result == @has_ends_apart(other, places_of(corners))

  @line.side(corners[other.bottom]) * @line.side(corners[other.top]) < 0
}

internal spec fn places_of(corners: [Vertex]) -> [Place] { corners.map(corner => corner.place()) }
