// Why an edge's stairs give each point the weight that bend.stet says.

part of polygon_stairs

spec fn Rounded.is_of(self, numerator: Int, denominator: Int) -> Bool {
  (floor, ceiling) = (@floor.value(), @ceiling.value())
  denominator > 0
    and floor * denominator <= numerator < (floor + 1) * denominator
    and ceiling == if floor * denominator == numerator { floor } else { floor + 1 }
}

spec fn Corner.is_rounded(self) -> Bool {
  @column.is_of(@vertex.x.value(), @vertex.scale.value())
    and @row.is_of(@vertex.y.value(), @vertex.scale.value())
}

spec fn Corner.is_at(self, place: Place, grid: Grid) -> Bool {
  @place.place() == place and @vertex.place() == grid.place_of(place) and @is_rounded()
}

spec fn Edge.has_lines(self, grid: Grid) -> Bool {
  (start, end) = (@start.vertex.place(), @end.vertex.place())
  @by_caller.is_through(@start.place.place(), @end.place.place())
    and if grid.is_mirrored {
      @by_grid.is_through(end, start)
    } else {
      @by_grid.is_through(start, end)
    }
}

spec fn Edge.joins(self, start: Place, end: Place, grid: Grid) -> Bool {
  @start.is_at(start, grid) and @end.is_at(end, grid) and @has_lines(grid)
}

spec fn Edge.is_of(self, bend: Bend, grid: Grid) -> Bool {
  is_on_a_point = @start.column.floor.value() == @start.column.ceiling.value()
    and @start.row.floor.value() == @start.row.ceiling.value()
  arriving = Kept {
    by_caller: is_kept(bend.before, bend.start),
    by_grid: is_kept_on(grid, bend.before, bend.start),
  }

  leaving = Kept {
    by_caller: is_kept(bend.start, bend.end),
    by_grid: is_kept_on(grid, bend.start, bend.end),
  }

  @joins(bend.start, bend.end, grid)
    and @start_kept
      == if is_on_a_point { Kept.at_corner(arriving, leaving, bend.turns_inward()) } else { none }
}

internal spec fn Stop.is_on(self, polygon: Polygon, grid: Grid) -> Bool {
  @edge.is_of(bend_at(polygon, @at), grid)
}

// The point gets the weight of the edge's own stair.
spec fn is_beyond(line: Line, low: Corner, high: Corner, point: GridPoint) -> Bool {
  if line.a.value() == 0 { return false }
  if point.row == low.row.floor.value() == low.row.ceiling.value() {
    return low.column.ceiling.value() <= point.column
  }

  low.row.floor.value() < point.row < high.row.ceiling.value()
    and rightward(line, point.column, point.row) >= 0
}

// The point gets the correction for those between the edge's ends.
spec fn is_along(line: Line, low: Corner, high: Corner, point: GridPoint) -> Bool {
  if line.a.value() == 0 {
    point.row == low.row.floor.value() == low.row.ceiling.value()
      and low.column.floor.value() < point.column < high.column.ceiling.value()
  } else {
    low.row.floor.value() < point.row < high.row.ceiling.value()
      and rightward(line, point.column, point.row) == 0
  }
}

// What `add_stairs` gives a point.
spec fn Edge.weight_at(self, part: Part, point: GridPoint) -> Int {
  (low, high) = if is_before(@start.vertex.place(), @end.vertex.place()) {
    (@start, @end)
  } else {
    (@end, @start)
  }

  is_at_start =
    point.column == @start.column.floor.value() and point.row == @start.row.floor.value()
  (a, b) = (@by_grid.a.value(), @by_grid.b.value())
  kept = Kept {
    by_caller: @by_caller.a.value() > 0 or (@by_caller.a.value() == 0 and @by_caller.b.value() > 0),
    by_grid: a > 0 or (a == 0 and b > 0),
  }

  (if @start_kept is some(at_start) and is_at_start { at_start.correction(part) } else { 0 })
    + (if part is not :border and is_beyond(@by_grid, low, high, point) {
      if a > 0 { 1 } else { -1 }
    } else {
      0
    })
    + if is_along(@by_grid, low, high, point) { kept.correction(part) } else { 0 }
}

proof fn corner_keeps_the_order(corner: Corner, point: GridPoint) {
  require corner.is_rounded()

  spec (from, to) = (corner.vertex.place(), place_of(point))
  claim rise(from, to) == -rise(to, from) and advance(from, to) == -advance(to, from)
  claim (rise(from, to) > 0) == (point.row > corner.row.floor.value())
    and (rise(from, to) < 0) == (point.row < corner.row.ceiling.value())
  claim (advance(from, to) > 0) == (point.column > corner.column.floor.value())
    and (advance(from, to) < 0) == (point.column < corner.column.ceiling.value())
}

// How a third place lies, given the steps to it from each end of a segment.
proof fn steps_give_the_turn(low: Place, high: Place, point: Place) {
  require low.scale > 0, high.scale > 0, point.scale == 1
  claim turn(high, low, point) == -turn(low, high, point)
  claim rise(high, low) == -rise(low, high) and advance(high, low) == -advance(low, high)
  claim rise(low, high) == rise(low, point) * high.scale + rise(point, high) * low.scale
  claim advance(low, high) == advance(low, point) * high.scale + advance(point, high) * low.scale
  claim turn(low, high, point)
    == rise(low, point) * advance(point, high) - advance(low, point) * rise(point, high)
}

proof fn stairs_follow_the_edge(line: Line, low: Corner, high: Corner, point: GridPoint) {
  spec (bottom, top, place) = (low.vertex.place(), high.vertex.place(), place_of(point))

  require low.is_rounded(), high.is_rounded(), not is_before(top, bottom)
  require line.is_through(bottom, top) or line.is_through(top, bottom)

  claim is_beyond(line, low, high, point) == crosses_up_to(bottom, top, place)
  claim not crosses_up_to(top, bottom, place)
  claim is_along(line, low, high, point) == is_between(place, bottom, top)
  claim is_between(place, bottom, top) == is_between(place, top, bottom)

  corner_keeps_the_order(low, point)
  corner_keeps_the_order(high, point)
  steps_give_the_turn(bottom, top, place)

  prove if rise(bottom, top) > 0 {
    rightward(line, point.column, point.row) == -turn(bottom, top, place)
  }

  signs_agree(
    rise(bottom, place),
    rise(place, top),
    advance(bottom, place),
    advance(place, top),
    bottom.scale,
    top.scale,
  )
}

// The steps are from a segment's bottom to a place, and on to its top.
proof fn signs_agree(
  up: Int,
  on_up: Int,
  right: Int,
  on_right: Int,
  low_scale: Int,
  high_scale: Int,
) {
  spec (height, width) =
    (up * high_scale + on_up * low_scale, right * high_scale + on_right * low_scale)
  spec side = up * on_right - right * on_up

  require low_scale > 0, high_scale > 0

  claim if height == 0 { (up == 0) == (on_up == 0) and (up > 0) == (on_up < 0) }
  claim if up == 0 and on_up == 0 { side == 0 and height == 0 }
  claim if up <= 0 and on_up <= 0 { height <= 0 and (height == 0) == (up == 0 and on_up == 0) }
  claim if up >= 0 and on_up >= 0 { height >= 0 and (height == 0) == (up == 0 and on_up == 0) }
  claim if right < 0 and on_right < 0 { width < 0 }
  claim if up == 0 and on_up > 0 { (side < 0) == (right > 0) and (side == 0) == (right == 0) }
  claim if on_up == 0 and up > 0 { (side == 0) == (on_right == 0) }
}

proof fn edge_has_its_weight(edge: Edge, bend: Bend, grid: Grid, part: Part, point: GridPoint) {
  require edge.is_of(bend, grid)
  claim edge.weight_at(part, point) == bend.weight(grid, part, point)

  (start, end) = (edge.start.vertex.place(), edge.end.vertex.place())
  corner_keeps_the_order(edge.start, point)
  steps_give_the_turn(start, end, place_of(point))
  if is_before(start, end) {
    stairs_follow_the_edge(edge.by_grid, edge.start, edge.end, point)
  } else {
    stairs_follow_the_edge(edge.by_grid, edge.end, edge.start, point)
  }

  prove not (bend.passes(grid, point) and bend.starts_at(grid, point))
}
