// The closed disks that are taken out of a set, indexed by their rows.

import ./disk { ClosedDisk }
import ./run { Step, weight_at }

// As in a StairIndex, the disks are in order of their first rows, and are read as a balanced tree.
internal type Ponds {
  internal readonly disks: List<ClosedDisk>,
  // For each disk, the last row of any disk in the range that it stands for.
  reaches: List<Int>,
  // For each n, how many points the first n disks have.
  totals: List<i128>,
} where reaches.size == disks.size and totals.size == disks.size + 1
  claim are_in_order(@disks) and are_reaches_of(@reaches, @disks)

// Returns none if there are no disks.
internal fn Ponds.of(take disks: List<ClosedDisk>) -> Ponds? {
  if disks.is_empty() { return none }
  disks.sort_by_int(disk => disk.first_row)
  var reaches = List.filled(disks.size, 0), totals: List<i128> = [0]
  _ = fill_reaches(disks, edit reaches)
  for at, disk in disks { totals.push(totals[at] + disk.count) }
  Ponds { disks, reaches, totals }
}

fn fill_reaches(disks: [ClosedDisk], edit reaches: [Int]) -> Int {
  require reaches.size == disks.size
  decreases disks.size
  claim are_reaches_of(reaches, disks) and every disk in disks { disk.last_row <= result }

  if disks.is_empty() { return Int.min_value() }
  middle = disks.size / 2
  left = fill_reaches(disks[..middle], edit reaches[..middle])
  right = fill_reaches(disks[middle + 1..], edit reaches[middle + 1..])
  reaches[middle] = max(disks[middle].last_row, max(left, right))
  reaches[middle]
}

// Returns how many points the disks through a row have in it and the rows after it.
fn count_from(disks: [ClosedDisk], reaches: [Int], row: Int) -> i128 {
  require reaches.size == disks.size
  decreases disks.size

  middle = disks.size / 2
  if disks.is_empty() or reaches[middle] < row { return 0 }
  var total = count_from(disks[..middle], reaches[..middle], row)
  disk = disks[middle]
  if disk.first_row > row { return total }
  if disk.last_row >= row { total += disk.count - disk.count_before(row) }
  total + count_from(disks[middle + 1..], reaches[middle + 1..], row)
}

fn add_steps(disks: [ClosedDisk], reaches: [Int], row: Int, edit steps: List<Step>) {
  require reaches.size == disks.size
  decreases disks.size
  claim every column: Int {
    if are_in_order(disks) and are_reaches_of(reaches, disks) {
      weight_at(steps, column) == weight_at(old steps, column) + weight_of_ponds(disks, column, row)
    }
  }

  middle = disks.size / 2
  if disks.is_empty() or reaches[middle] < row { return }
  prove identical(disks, disks[..middle] + [disks[middle]] + disks[middle + 1..])
  add_steps(disks[..middle], reaches[..middle], row, edit steps)
  if disks[middle].first_row > row { return }
  disks[middle].add_steps(edit steps, row, :pond)
  add_steps(disks[middle + 1..], reaches[middle + 1..], row, edit steps)
}

internal fn Ponds.count(self) -> i128 { @totals[@disks.size] }

internal fn Ponds.count_before(self, row: Int) -> i128 {
  started = @disks.partition_point(disk => disk.first_row <= row)
  @totals[started] - count_from(@disks, @reaches, row)
}

// Adds the steps that take the ponds out of a row.
internal fn Ponds.add_steps(self, edit steps: List<Step>, row: Int) {
  claim every column: Int {
    weight_at(steps, column) == weight_at(old steps, column) + weight_of_ponds(@disks, column, row)
  }

  add_steps(@disks, @reaches, row, edit steps)
}

internal spec fn weight_of_ponds(disks: [ClosedDisk], column: Int, row: Int) -> Int {
  disks.sum(disk => disk.weight_as(:pond, column, row))
}

internal spec fn are_in_order(disks: [ClosedDisk]) -> Bool {
  every later in 0..disks.size {
    every earlier in 0..later { disks[earlier].first_row <= disks[later].first_row }
  }
}

spec fn are_reaches_of(reaches: [Int], disks: [ClosedDisk]) -> Bool {
  decreases disks.size

  if reaches.size != disks.size { return false }
  middle = disks.size / 2
  disks.is_empty()
    or ((every disk in disks { disk.last_row <= reaches[middle] })
      and are_reaches_of(reaches[..middle], disks[..middle])
      and are_reaches_of(reaches[middle + 1..], disks[middle + 1..]))
}
