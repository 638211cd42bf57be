// Goes up through the rows of a set's disk and ponds, and asks each only about the rows in which it
// may have a point.

import ./cut_set { CutSet }
import ./disk { ClosedDisk, Role }
import ./grid { GridPoint }
import ./run { Step, weight_at }

// A disk that has no point between these two rows.
type Watch { disk: read ClosedDisk, role: Role, row: Int, next_row: i128 }

fn Watch.new(disk: ClosedDisk, role: Role) -> Watch {
  Watch { disk, role, row: Int.min_value(), next_row: Int.min_value() }
}

internal type DiskScan {
  // The last row that was visited.
  internal readonly row: Int,
  // The ponds that haven't started, in order of their first rows.
  waiting: [ClosedDisk],
  watches: List<Watch>,
  // How many disks were asked about the last row.
  internal readonly work: Int = 0,
}

internal fn DiskScan.new(set: CutSet) -> DiskScan {
  DiskScan {
    row: Int.min_value(),
    waiting: if set.ponds is some(ponds) { ponds.disks } else { [] },
    watches: if set.disk is some(disk) { [Watch(disk, :island)] } else { [] },
  }
}

// Goes on to a row, and adds steps that come to the same as those of all its disks.
internal fn DiskScan.add_steps(edit self, edit steps: List<Step>, row: Int) {
  require row >= @row

  (@row, @work) = (row, 0)
  while @waiting.first() is some(pond) and pond.first_row <= row {
    @watches.push(Watch(pond, :pond))
    @waiting = @waiting[1..]
  }

  if @watches.any(watch => watch.disk.last_row < row) {
    @watches.retain(watch => watch.disk.last_row >= row)
  }

  for edit watch in @watches {
    if watch.row < row < watch.next_row { continue }
    watch.disk.add_steps(edit steps, row, watch.role)
    watch = Watch { ..watch, row, next_row: watch.disk.next_row(row) }
    @work += 1
  }
}

// Returns the first of the later rows in which a disk may have a point.
internal fn DiskScan.next_row(self) -> i128 {
  var next: i128 = 1 << 63
  if @waiting.first() is some(pond) { next = pond.first_row }
  for watch in @watches { next = min(next, watch.next_row) }
  max(next, i128(@row) + 1)
}

// About how long it takes to count the points before a row near here, as a number of rows.
internal fn DiskScan.work_to_count(self) -> Int {
  @watches.sum(watch => watch.disk.work_to_count())
}
