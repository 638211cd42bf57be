// The closed disks that are taken out of a set, indexed by their rows.

import ./disk { ClosedDisk }
import ./run { Step }

// As in a CutIndex, the disks are in order of their first rows, and are read as a balanced tree.
internal type Ponds {
  internal readonly disks: List<ClosedDisk>,
  // For each disk, the last row of any disk in the range that it stands for.
  reaches: List<Int>,
  // For each n, how many points the first n disks have.
  totals: List<i128>,
} where reaches.size == disks.size and totals.size == disks.size + 1

// Returns none if there are no disks.
internal fn Ponds.of(take disks: List<ClosedDisk>) -> Ponds? {
  if disks.is_empty() { return none }
  disks.sort_by_int(disk => disk.first_row)
  var reaches = disks.map(disk => disk.last_row), totals: List<i128> = [0]
  _ = spread_reaches(edit reaches)
  for at, disk in disks { totals.push(totals[at] + disk.count) }
  Ponds { disks, reaches, totals }
}

// Raises the middle of each range to the highest in that range, and returns the highest of all.
fn spread_reaches(edit reaches: [Int]) -> Int {
  decreases reaches.size

  if reaches.is_empty() { return Int.min_value() }
  middle = reaches.size / 2
  others = max(spread_reaches(edit reaches[..middle]), spread_reaches(edit reaches[middle + 1..]))
  reaches[middle] = max(reaches[middle], others)
  reaches[middle]
}

// Calls `visit` with each disk that has this row.
fn visit_row(disks: [ClosedDisk], reaches: [Int], row: Int, visit: fn(ClosedDisk)) {
  require reaches.size == disks.size
  decreases disks.size

  middle = disks.size / 2
  if disks.is_empty() or reaches[middle] < row { return }
  visit_row(disks[..middle], reaches[..middle], row, visit)
  if disks[middle].first_row > row { return }
  if disks[middle].last_row >= row { visit(disks[middle]) }
  visit_row(disks[middle + 1..], reaches[middle + 1..], row, visit)
}

internal fn Ponds.count(self) -> i128 { @totals[@disks.size] }

internal fn Ponds.count_before(self, row: Int) -> i128 {
  var count = @totals[@disks.partition_point(disk => disk.first_row <= row)]
  visit_row(@disks, @reaches, row, disk => count -= disk.count - disk.count_before(row))
  count
}

// Adds the steps that take the ponds out of a row.
internal fn Ponds.add_steps(self, edit steps: List<Step>, row: Int) {
  visit_row(@disks, @reaches, row, disk => disk.add_steps(edit steps, row, :pond))
}
