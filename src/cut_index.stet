// Finds the cuts that go through a row, so that a question about one row of a polygon with many
// edges doesn't look at them all.

import ./cut { Cut }
import ./run { Step }
import ./whole { Whole }

// The cuts are in order of their first rows, and are read as a balanced tree, in which the middle
// cut of a range stands for that range.
internal type CutIndex {
  cuts: List<Cut>,
  // For each cut, the last row of any cut in the range that it stands for.
  reaches: List<Int>,
  // For each n, the count that the first n cuts add up to.
  totals: List<Whole>,
} where reaches.size == cuts.size and totals.size == cuts.size + 1

internal fn CutIndex.new(take cuts: List<Cut>) -> CutIndex {
  cuts.sort_by_int(cut => cut.first_row)
  var reaches = List.filled(cuts.size, 0), totals: List<Whole> = [Whole(0)]
  _ = fill_reaches(cuts, edit reaches)
  for at, cut in cuts { totals.push(totals[at].add(cut.count_from(cut.first_row))) }
  CutIndex { cuts, reaches, totals }
}

fn fill_reaches(cuts: [Cut], edit reaches: [Int]) -> Int {
  require reaches.size == cuts.size
  decreases cuts.size

  if cuts.is_empty() { return Int.min_value() }
  middle = cuts.size / 2
  left = fill_reaches(cuts[..middle], edit reaches[..middle])
  right = fill_reaches(cuts[middle + 1..], edit reaches[middle + 1..])
  reaches[middle] = max(cuts[middle].last_row, max(left, right))
  reaches[middle]
}

fn each_through(cuts: [Cut], reaches: [Int], row: Int, visit: fn(Cut)) {
  require reaches.size == cuts.size
  decreases cuts.size

  middle = cuts.size / 2
  if cuts.is_empty() or reaches[middle] < row { return }
  each_through(cuts[..middle], reaches[..middle], row, visit)
  if cuts[middle].first_row > row { return }
  if cuts[middle].last_row >= row { visit(cuts[middle]) }
  each_through(cuts[middle + 1..], reaches[middle + 1..], row, visit)
}

internal fn CutIndex.count(self) -> Whole { @totals[@cuts.size] }

// Returns the count in the rows that come before this one.
internal fn CutIndex.count_before(self, row: Int) -> Whole {
  var total = copy @totals[@cuts.partition_point(cut => cut.first_row <= row)]
  each_through(@cuts, @reaches, row, cut => { total = total.sub(cut.count_from(row)) })
  total
}

// Returns the first and last rows that have a cut.
internal fn CutIndex.rows(self) -> (Int, Int)? {
  ((try @cuts.first()).first_row, @reaches[@cuts.size / 2])
}

internal fn CutIndex.add_steps(self, edit steps: List<Step>, row: Int) {
  each_through(@cuts, @reaches, row, cut => {
    steps.push(Step { column: cut.path.column(row).expect_i128(), weight: cut.weight })
  })
}
