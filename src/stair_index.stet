// Finds the stairs that go through a row, so that a question about one row of a polygon with many
// edges doesn't look at them all.

import ./stair {
  Stair, started_stairs_give_the_total, total_before, total_from, total_in, total_of, total_weight,
}
import ./run { Step, moment_of, weight_at }
import ./whole { Whole }

// The stairs are in order of their first rows, and are read as a balanced tree, in which the middle
// stair of a range stands for that range.
internal type StairIndex {
  internal readonly stairs: List<Stair>,
  // For each stair, the last row of any stair in the range that it stands for.
  reaches: List<Int>,
  // For each n, the count that the first n stairs add up to.
  totals: List<Whole>,
} where reaches.size == stairs.size and totals.size == stairs.size + 1
  claim are_in_order(@stairs) and are_reaches_of(@reaches, @stairs)
  claim every at in 0..=@stairs.size { @totals[at].value() == total_of(@stairs[..at]) }

internal fn StairIndex.new(take stairs: List<Stair>) -> StairIndex {
  claim is_permutation(result.stairs, old stairs)

  stairs.sort_by_int(stair => stair.first_row)
  var reaches = List.filled(stairs.size, 0), totals: List<Whole> = [Whole(0)]
  _ = fill_reaches(stairs, edit reaches)
  for at, stair in stairs {
    invariant totals.size == at + 1
      and every done in 0..=at { totals[done].value() == total_of(stairs[..done]) }

    totals.push(totals[at].add(stair.count_from(stair.first_row)))
  }

  StairIndex { stairs, reaches, totals }
}

fn fill_reaches(stairs: [Stair], edit reaches: [Int]) -> Int {
  require reaches.size == stairs.size
  decreases stairs.size
  claim are_reaches_of(reaches, stairs) and every stair in stairs { stair.last_row <= result }

  if stairs.is_empty() { return Int.min_value() }
  middle = stairs.size / 2
  left = fill_reaches(stairs[..middle], edit reaches[..middle])
  right = fill_reaches(stairs[middle + 1..], edit reaches[middle + 1..])
  reaches[middle] = max(stairs[middle].last_row, max(left, right))
  reaches[middle]
}

// Returns the count that the stairs through a row give to it and the rows after it.
fn count_from(stairs: [Stair], reaches: [Int], row: Int) -> Whole {
  require reaches.size == stairs.size
  proved require are_in_order(stairs), are_reaches_of(reaches, stairs)
  decreases stairs.size
  claim result.value() == total_from(stairs, row)

  middle = stairs.size / 2
  if stairs.is_empty() or reaches[middle] < row { return Whole(0) }
  var total = count_from(stairs[..middle], reaches[..middle], row)
  if stairs[middle].first_row > row { return total }
  if stairs[middle].last_row >= row { total = total.add(stairs[middle].count_from(row)) }
  total.add(count_from(stairs[middle + 1..], reaches[middle + 1..], row))
}

// Adds a step for each stair that goes through a row.
fn add_steps(stairs: [Stair], reaches: [Int], row: Int, edit steps: List<Step>) {
  require reaches.size == stairs.size
  proved require are_in_order(stairs), are_reaches_of(reaches, stairs)
  decreases stairs.size
  claim moment_of(steps) == moment_of(old steps) + total_in(stairs, row)
  claim every column: Int {
    weight_at(steps, column) == weight_at(old steps, column) + total_weight(stairs, column, row)
  }

  middle = stairs.size / 2
  if stairs.is_empty() or reaches[middle] < row { return }
  prove stairs == stairs[..middle] + [stairs[middle]] + stairs[middle + 1..]
  add_steps(stairs[..middle], reaches[..middle], row, edit steps)
  stair = stairs[middle]
  if stair.first_row > row { return }
  if stair.last_row >= row {
    steps.push(Step { column: stair.path.column(row).expect_i128(), weight: stair.weight })
  }

  add_steps(stairs[middle + 1..], reaches[middle + 1..], row, edit steps)
}

internal fn StairIndex.count(self) -> Whole {
  claim result.value() == total_of(@stairs)

  @totals[@stairs.size]
}

// Returns the count in the rows that come before this one.
internal fn StairIndex.count_before(self, row: Int) -> Whole {
  claim result.value() == total_before(@stairs, row)

  started = @stairs.partition_point(stair => stair.first_row <= row)
  proof started_stairs_give_the_total(@stairs, started, row)
  @totals[started].sub(count_from(@stairs, @reaches, row))
}

// Returns the first and last rows that have a stair.
internal fn StairIndex.rows(self) -> (Int, Int)? {
  claim if result is some((first, last)) {
    every stair in @stairs { first <= stair.first_row and stair.last_row <= last }
  }

  ((try @stairs.first()).first_row, @reaches[@stairs.size / 2])
}

internal fn StairIndex.steps(self, row: Int) -> List<Step> {
  claim moment_of(result) == total_in(@stairs, row)
  claim every column: Int {
    weight_at(result, column) == total_weight(@stairs, column, row)
  }

  var steps = List<Step>()
  add_steps(@stairs, @reaches, row, edit steps)
  steps
}

internal spec fn are_in_order(stairs: [Stair]) -> Bool {
  every later in 0..stairs.size {
    every earlier in 0..later { stairs[earlier].first_row <= stairs[later].first_row }
  }
}

spec fn are_reaches_of(reaches: [Int], stairs: [Stair]) -> Bool {
  decreases stairs.size

  if reaches.size != stairs.size { return false }
  middle = stairs.size / 2
  stairs.is_empty()
    or ((every stair in stairs { stair.last_row <= reaches[middle] })
      and are_reaches_of(reaches[..middle], stairs[..middle])
      and are_reaches_of(reaches[middle + 1..], stairs[middle + 1..]))
}
