// Lemmas about a set whose rows add up.

part of point_set

internal proof fn position_has_one_point(set: PointSet, position: Int, a: GridPoint, b: GridPoint) {
  require set.adds_up(), set.is_at_position(a, position), set.is_at_position(b, position)
  claim a == b

  position_is_in_its_row(set, a, position)
  position_is_in_its_row(set, b, position)
  if a.row < b.row { counts_rise(set, a.row + 1, b.row) }
  if b.row < a.row { counts_rise(set, b.row + 1, a.row) }
  offset_has_one_column(
    set.runs_in_row(a.row),
    position - set.count_before(a.row),
    a.column,
    b.column,
  )
}

internal proof fn position_is_in_its_row(set: PointSet, point: GridPoint, position: Int) {
  require set.adds_up(), set.is_at_position(point, position)
  claim 0 <= set.count_before(point.row) <= position < set.count_through(point.row) <= set.count

  offset_is_in_range(
    set.runs_in_row(point.row),
    position - set.count_before(point.row),
    point.column,
  )
  counts_rise(set, Int.min_value(), point.row)
  counts_rise(set, point.row, Int.max_value())
  prove set.row_adds_up(point.row)
}

internal proof fn counts_rise(set: PointSet, earlier: Int, later: Int) {
  require set.adds_up(), Int.min_value() <= earlier <= later <= Int.max_value()
  decreases later - earlier
  claim set.count_before(earlier) <= set.count_before(later)
  claim set.count_before(earlier) <= set.count_through(earlier) <= set.count_through(later)

  prove set.row_adds_up(earlier) and points_in(set.runs_in_row(earlier)) >= 0

  if earlier < later { counts_rise(set, earlier + 1, later) }
}

internal proof fn row_is_there(set: PointSet, row: Int) {
  require set.has_every_row(), Int.min_value() <= row <= Int.max_value()
  claim set.count_before(row) returns _ and set.runs_in_row(row) returns _
}

internal proof fn table_has_the_sets_runs(set: PointSet, run: Run, position: Int) {
  require set.layout is :table(table) and table.has_run_at(run, position)
  claim set.has_run_at(run, position)

  prove set.runs_in_row(run.row) returns _
}
