// Why each pair of edges that the sweep returns does meet.

part of sweep

spec fn are_distinct(positions: [Int]) -> Bool {
  every at in 1..positions.size { positions[at - 1] != positions[at] }
}

// It's the edge between this corner and the next.
spec fn Edge.is_from(self, places: [Place], at: Int) -> Bool {
  next = following(at, places.size)
  0 <= at < places.size
    and ((@bottom == at and @top == next) or (@bottom == next and @top == at))
    and not is_before(places[@top], places[@bottom])
    and @line.is_through(places[@bottom], places[@top])
}

spec fn Edge.has_ends_apart(self, other: Edge, places: [Place]) -> Bool {
  bottom = places.get(other.bottom) else return false
  top = places.get(other.top) else return false
  (@line.height_of(bottom) < 0 and @line.height_of(top) > 0)
    or (@line.height_of(bottom) > 0 and @line.height_of(top) < 0)
}

proof fn corner_on_an_edge(places: [Place], edge: Edge, from: Int, at: Int) {
  require places.size >= 3, edge.is_from(places, from), 0 <= at < places.size
  require edge.line.height_of(places[at]) == 0
  require is_before(places[edge.bottom], places[at]), is_before(places[at], places[edge.top])
  claim edges_meet(places, from, at)

  height_is_the_turn(edge.line, places[edge.bottom], places[edge.top], places[at])
}

proof fn edges_start_together(places: [Place], arriving: Edge, leaving: Edge, from: Int, at: Int) {
  require places.size >= 3, arriving.is_from(places, from), leaving.is_from(places, at)
  require at == following(from, places.size), arriving.bottom == at, leaving.bottom == at
  require arriving.line.height_of(places[leaving.top]) == 0
  claim edges_meet(places, from, at)
}

proof fn edges_cross(places: [Place], first: Edge, second: Edge, first_at: Int, second_at: Int) {
  require first.is_from(places, first_at), second.is_from(places, second_at)
  require first.has_ends_apart(second, places), second.has_ends_apart(first, places)
  claim edges_meet(places, first_at, second_at)

  (a, b, c, d) =
    (places[first.bottom], places[first.top], places[second.bottom], places[second.top])
  height_is_the_turn(first.line, a, b, c)
  height_is_the_turn(first.line, a, b, d)
  height_is_the_turn(second.line, c, d, a)
  height_is_the_turn(second.line, c, d, b)
  prove turn(a, b, a) == 0 and turn(a, b, b) == 0
}
