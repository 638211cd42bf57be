// Checks that a polygon is simple, in exact arithmetic of any size, and names two edges if it
// isn't.

import ./plane { Direction, Line, Vertex }
import ./polygon { BadPolygon }

// An edge as the sweep meets it, with its line going from its bottom corner to its top one. `name`
// is its position in the caller's list.
data Edge { name: Int, bottom: Int, top: Int, line: Line }

// No corner may be the same as the next. `names` has their positions in the caller's list.
internal fn direction_by_sweep(corners: [Vertex], names: [Int]) -> Direction fails BadPolygon {
  var upward = List.filled_by(corners.size, at => at)
  upward.sort_with((a, b) => corners[a].compare(corners[b]) < 0)
  for at in 1..upward.size {
    (a, b) = (upward[at - 1], upward[at])
    if corners[a].compare(corners[b]) == 0 { fail meeting(names[a], names[b]) }
  }

  sweep(corners, List.filled_by(corners.size, at => edge_from(corners, at, names[at])), upward)

  // The outline can't bend inward at its lowest corner, so the turn there gives its direction.
  if turn_at(corners, upward[0]) < 0 { :clockwise } else { :counterclockwise }
}

// Returns 1 if the outline turns left at this corner, -1 if it turns right, and otherwise 0.
internal fn turn_at(corners: [Vertex], at: Int) -> Int {
  arriving = Line.through(corners[(at - 1).floor_mod(corners.size)], corners[at])
  arriving.side(corners[(at + 1) % corners.size])
}

fn edge_from(corners: [Vertex], at: Int, name: Int) -> Edge {
  next = (at + 1) % corners.size
  (bottom, top) = if corners[at].compare(corners[next]) < 0 { (at, next) } else { (next, at) }
  Edge { name, bottom, top, line: Line.through(corners[bottom], corners[top]) }
}

// Shamos and Hoey's sweep. It goes up through the corners, and keeps the edges at that height in
// order from left to right. The first two that cross have to be neighbors just before they do, so
// no other pairs are tested.
fn sweep(corners: [Vertex], edges: [Edge], upward: [Int]) fails BadPolygon {
  var active = List<Int>()
  for at in upward {
    corner = corners[at]
    place = active.partition_point(edge => edges[edge].line.side(corner) < 0)
    while active.get(place) is some(edge) and edges[edge].line.side(corner) == 0 {
      if edges[edge].top != at { fail meeting(edges[edge].name, edges[at].name) }
      _ = active.remove(place)
    }

    var starting = [(at - 1).floor_mod(edges.size), at].filter(edge => edges[edge].bottom == at)
    if starting is [first, second] {
      side = edges[first].line.side(corners[edges[second].top])
      if side == 0 { fail meeting(edges[first].name, edges[second].name) }
      if side > 0 { starting.reverse() }
    }

    for offset, edge in starting { active.insert(place + offset, edge) }
    for right in max(place, 1)..min(place + starting.size + 1, active.size) {
      (a, b) = (edges[active[right - 1]], edges[active[right]])
      if a.separates_ends(b, corners) and b.separates_ends(a, corners) {
        fail meeting(a.name, b.name)
      }
    }
  }
}

fn Edge.separates_ends(self, other: Edge, corners: [Vertex]) -> Bool {
  @line.side(corners[other.bottom]) * @line.side(corners[other.top]) < 0
}

fn meeting(a: Int, b: Int) -> BadPolygon { :edges_meet(min(a, b), max(a, b)) }
