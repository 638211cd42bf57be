// Goes up through the rows of a sum's island and ponds, and asks each only about the rows in which
// it may have a point.
//
// A pond waits until its first row, and is then watched until its last. The island is watched from
// the start. Whenever a disk is asked about a row, it also names the next that's worth asking
// about.

import ../disk/disk { ClosedDisk }
import ../grid { GridPoint }
import ../run { Step, weight_at }
import ./layer { Looks, no_more_rows, weight_of }
import ./row_index { are_in_order }
import ./sum { Sum }

// A disk that was last asked about `row`, and has no point between there and `next_row`.
type Watch { disk: read ClosedDisk, row: Int, next_row: i128 }
  claim every point: GridPoint {
    if @row < point.row < @next_row { @disk.weight_at(point) == 0 }
  }

fn Watch.new(disk: ClosedDisk) -> Watch {
  Watch { disk, row: Int.min_value(), next_row: Int.min_value() }
}

internal type DiskScan {
  internal readonly sum: read Sum,
  // The last row that was visited.
  internal readonly row: Int,
  // The ponds that haven't started, in order of their first rows.
  waiting: [ClosedDisk],
  watches: List<Watch>,
  // How many disks were asked about the last row.
  internal readonly looks_taken: Looks = 0,
}
  claim are_in_order(@waiting) and every watch in @watches { watch.row <= @row }
  claim every point: GridPoint {
    if point.row >= @row {
      @sum.weight_of_disks(point) == weight_of(@waiting, point) + weight_of_watches(@watches, point)
    }
  }

internal fn DiskScan.new(sum: Sum) -> DiskScan {
  proved require are_in_order(sum.ponds)
  claim identical(result.sum, sum) and result.row == Int.min_value()

  DiskScan {
    sum,
    row: Int.min_value(),
    waiting: sum.ponds,
    watches: if sum.island is some(disk) { [Watch(disk)] } else { [] },
  }
}

// Goes on to a row, and adds steps that come to the same as those of all its disks.
internal fn DiskScan.add_steps(edit self, edit steps: List<Step>, row: Int) {
  require row >= @row
  claim identical(@sum, old @sum) and @row == row
  claim every column: Int {
    weight_at(steps, column)
      == weight_at(old steps, column) + @sum.weight_of_disks(GridPoint { column, row })
  }

  @row = row
  @start_ponds()
  if @watches.any(watch => watch.disk.last_row < row) { @drop_ended() }
  @looks_taken = ask_about(edit @watches, row, edit steps)
}

// Begins to watch the ponds that have started by this row.
inline fn DiskScan.start_ponds(edit self) {
  claim identical(@sum, old @sum) and @row == old @row
  claim every pond in @waiting { pond.first_row > @row }

  while @waiting.first() is some(pond) and pond.first_row <= @row {
    @watches.push(Watch(pond))
    @waiting = @waiting[1..]
  }
}

fn DiskScan.drop_ended(edit self) {
  claim identical(@sum, old @sum) and @row == old @row and identical(@waiting, old @waiting)

  row = @row
  @watches.retain(watch => watch.disk.last_row >= row)
}

// Adds the steps of the disks that may have a point in a row, and returns how many those are.
inline fn ask_about(edit watches: [Watch], row: Int, edit steps: List<Step>) -> Looks {
  claim every at, watch in watches {
    identical(watch.disk, (old watches)[at].disk) and watch.row <= row
  }

  claim every column: Int {
    weight_at(steps, column)
      == weight_at(old steps, column) + weight_of_watches(old watches, GridPoint { column, row })
  }

  var asked = 0
  for at in 0..watches.size {
    edit watch = watches[at]
    if watch.row < row < watch.next_row { continue }
    watch.disk.add_steps(edit steps, row)
    watch = Watch { ..watch, row, next_row: watch.disk.next_row(row) }
    asked += 1
  }

  asked
}

// Returns the first of the later rows in which a disk may have a point.
internal fn DiskScan.next_row(self) -> i128 {
  claim result > @row
  claim every point: GridPoint {
    if @row < point.row < result { @sum.weight_of_disks(point) == 0 }
  }

  var next = no_more_rows
  if @waiting.first() is some(pond) { next = pond.first_row }
  for at, watch in @watches {
    invariant (every pond in @waiting { next <= pond.first_row })
      and every done in @watches[..at] { next <= done.next_row }

    next = min(next, watch.next_row)
  }

  prove every point: GridPoint {
    if @row < point.row < next { @sum.weight_of_disks(point) == 0 }
  }

  max(next, i128(@row) + 1)
}

// About how long it takes to count the points before a row near here.
internal fn DiskScan.looks_to_count(self) -> Looks {
  @watches.sum(watch => watch.disk.looks_to_count())
}

spec fn weight_of_watches(watches: [Watch], point: GridPoint) -> Int {
  watches.sum(watch => watch.disk.weight_at(point))
}
