// Finds the cuts that go through a row, so that a question about one row of a polygon with many
// edges doesn't look at them all.

import ./cut {
  Cut, started_cuts_give_the_total, total_before, total_from, total_in, total_of, total_weight,
}
import ./run { Step, moment_of, weight_at }
import ./whole { Whole }

// The cuts are in order of their first rows, and are read as a balanced tree, in which the middle
// cut of a range stands for that range.
internal type CutIndex {
  internal readonly cuts: List<Cut>,
  // For each cut, the last row of any cut in the range that it stands for.
  reaches: List<Int>,
  // For each n, the count that the first n cuts add up to.
  totals: List<Whole>,
} where reaches.size == cuts.size and totals.size == cuts.size + 1
  claim are_in_order(@cuts) and are_reaches_of(@reaches, @cuts)
  claim every at in 0..=@cuts.size { @totals[at].value() == total_of(@cuts[..at]) }

internal fn CutIndex.new(take cuts: List<Cut>) -> CutIndex {
  claim is_permutation(result.cuts, old cuts)

  cuts.sort_by_int(cut => cut.first_row)
  var reaches = List.filled(cuts.size, 0), totals: List<Whole> = [Whole(0)]
  _ = fill_reaches(cuts, edit reaches)
  for at, cut in cuts {
    invariant totals.size == at + 1
      and every done in 0..=at { totals[done].value() == total_of(cuts[..done]) }

    totals.push(totals[at].add(cut.count_from(cut.first_row)))
  }

  CutIndex { cuts, reaches, totals }
}

fn fill_reaches(cuts: [Cut], edit reaches: [Int]) -> Int {
  require reaches.size == cuts.size
  decreases cuts.size
  claim are_reaches_of(reaches, cuts) and every cut in cuts { cut.last_row <= result }

  if cuts.is_empty() { return Int.min_value() }
  middle = cuts.size / 2
  left = fill_reaches(cuts[..middle], edit reaches[..middle])
  right = fill_reaches(cuts[middle + 1..], edit reaches[middle + 1..])
  reaches[middle] = max(cuts[middle].last_row, max(left, right))
  reaches[middle]
}

// Returns the count that the cuts through a row give to it and the rows after it.
fn count_from(cuts: [Cut], reaches: [Int], row: Int) -> Whole {
  require reaches.size == cuts.size
  proved require are_in_order(cuts), are_reaches_of(reaches, cuts)
  decreases cuts.size
  claim result.value() == total_from(cuts, row)

  middle = cuts.size / 2
  if cuts.is_empty() or reaches[middle] < row { return Whole(0) }
  var total = count_from(cuts[..middle], reaches[..middle], row)
  if cuts[middle].first_row > row { return total }
  if cuts[middle].last_row >= row { total = total.add(cuts[middle].count_from(row)) }
  total.add(count_from(cuts[middle + 1..], reaches[middle + 1..], row))
}

// Adds a step for each cut that goes through a row.
fn add_steps(cuts: [Cut], reaches: [Int], row: Int, edit steps: List<Step>) {
  require reaches.size == cuts.size
  proved require are_in_order(cuts), are_reaches_of(reaches, cuts)
  decreases cuts.size
  claim moment_of(steps) == moment_of(old steps) + total_in(cuts, row)
  claim every column: Int {
    weight_at(steps, column) == weight_at(old steps, column) + total_weight(cuts, column, row)
  }

  middle = cuts.size / 2
  if cuts.is_empty() or reaches[middle] < row { return }
  prove cuts == cuts[..middle] + [cuts[middle]] + cuts[middle + 1..]
  add_steps(cuts[..middle], reaches[..middle], row, edit steps)
  cut = cuts[middle]
  if cut.first_row > row { return }
  if cut.last_row >= row {
    steps.push(Step { column: cut.path.column(row).expect_i128(), weight: cut.weight })
  }

  add_steps(cuts[middle + 1..], reaches[middle + 1..], row, edit steps)
}

internal fn CutIndex.count(self) -> Whole {
  claim result.value() == total_of(@cuts)

  @totals[@cuts.size]
}

// Returns the count in the rows that come before this one.
internal fn CutIndex.count_before(self, row: Int) -> Whole {
  claim result.value() == total_before(@cuts, row)

  started = @cuts.partition_point(cut => cut.first_row <= row)
  proof started_cuts_give_the_total(@cuts, started, row)
  @totals[started].sub(count_from(@cuts, @reaches, row))
}

// Returns the first and last rows that have a cut.
internal fn CutIndex.rows(self) -> (Int, Int)? {
  claim if result is some((first, last)) {
    every cut in @cuts { first <= cut.first_row and cut.last_row <= last }
  }

  ((try @cuts.first()).first_row, @reaches[@cuts.size / 2])
}

internal fn CutIndex.steps(self, row: Int) -> List<Step> {
  claim moment_of(result) == total_in(@cuts, row)
  claim every column: Int {
    weight_at(result, column) == total_weight(@cuts, column, row)
  }

  var steps = List<Step>()
  add_steps(@cuts, @reaches, row, edit steps)
  steps
}

internal spec fn are_in_order(cuts: [Cut]) -> Bool {
  every later in 0..cuts.size {
    every earlier in 0..later { cuts[earlier].first_row <= cuts[later].first_row }
  }
}

spec fn are_reaches_of(reaches: [Int], cuts: [Cut]) -> Bool {
  decreases cuts.size

  if reaches.size != cuts.size { return false }
  middle = cuts.size / 2
  cuts.is_empty()
    or ((every cut in cuts { cut.last_row <= reaches[middle] })
      and are_reaches_of(reaches[..middle], cuts[..middle])
      and are_reaches_of(reaches[middle + 1..], cuts[middle + 1..]))
}
