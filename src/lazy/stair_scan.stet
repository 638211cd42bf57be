// Goes up through the rows of some stairs, and passes over those that add nothing.
//
// Two stairs of opposite weights cancel for as long as they have the same column. That's so of the
// two sides of an edge between its points, and of any shape that's thinner than a column. So each
// such pair is set aside until the row where it parts. If the wrong two are paired, they only come
// back sooner, and are paired again.
//
// So a stair waits until its first row, and is then a lead, whose column is found in each row
// that's visited. Two leads that cancel become a pair, and they're leads again once they part. A
// row only needs a visit if it has a lead, or a stair starts or a pair parts there.

part proofs/stair_scan

import ../grid { GridPoint }
import ../run { Step, weight_at }
import ./layer { Layer, Looks, no_more_rows, weight_of }
import ./parting { parting_row }
import ./row_index { are_in_order }
import ./stair { Stair }

// It's quicker to follow a pair than to set it aside for fewer rows than this. Its later gaps will
// be much the same, so it isn't tried again for a while.
const rows_worth_pairing = 12
const rows_between_tries = 64

// About how long it takes to find where two stairs part.
const looks_to_pair = 8

// A stair that's being followed, and its column in the last row that was visited. It isn't paired
// before the row `next_try`.
data Lead { stair: read Stair, column: i128 = 0, next_try: i128 = Int.min_value() }

// Two stairs that cancel in the rows from `first_row` up to `end`.
type Pair { left: read Stair, right: read Stair, first_row: Int, end: i128 }
  claim @left.first_row <= @first_row and @right.first_row <= @first_row
  claim every point: GridPoint {
    if @first_row <= point.row < @end { @weight_at(point) == 0 }
  }

// Takes two leads in this row. Returns none unless they cancel there, and are worth trying.
inline fn Pair.of(left: Lead, right: Lead, row: Int) -> Pair? {
  require left.stair.first_row <= row, right.stair.first_row <= row
  claim if result is some(pair) {
    identical(pair.left, left.stair)
      and identical(pair.right, right.stair)
      and pair.first_row == row
  }

  if left.column != right.column or i128(left.stair.weight) + right.stair.weight != 0 {
    return none
  }

  if row < max(left.next_try, right.next_try) { return none }
  last_row = min(left.stair.last_row, right.stair.last_row)
  if i128(last_row) - row < rows_worth_pairing { return none }
  end = parting_row(left.stair.path, right.stair.path, row, i128(last_row) + 1)
  Pair { left: left.stair, right: right.stair, first_row: row, end }
}

fn parts_sooner(a: Pair, b: Pair) -> Bool { a.end < b.end }

internal type StairScan {
  internal readonly all: [Stair],
  // The last row that was visited.
  internal readonly row: Int,
  // Each stair that hasn't ended is in one of these three.
  waiting: [Stair],
  leads: List<Lead>,
  pairs: Heap<Pair>,
  // How long the last row took.
  internal readonly looks_taken: Looks = 0,
}
  claim are_in_order(@waiting) and is_heap(@pairs.items(), parts_sooner)
  claim have_started(@leads, @pairs.items(), @row)
  claim every point: GridPoint {
    if point.row >= @row {
      weight_of(@all, point)
        == weight_of(@waiting, point)
          + weight_of_leads(@leads, point)
          + weight_of_pairs(@pairs.items(), point)
    }
  }

internal fn StairScan.new(all: [Stair]) -> StairScan {
  proved require are_in_order(all)
  claim identical(result.all, all) and result.row == Int.min_value()

  StairScan { all, row: Int.min_value(), waiting: all, leads: [], pairs: Heap() }
}

// Goes on to a row, and adds steps that come to the same as those of all its stairs.
internal fn StairScan.add_steps(edit self, edit steps: List<Step>, row: Int) {
  require row >= @row
  claim identical(@all, old @all) and @row == row
  claim every column: Int {
    weight_at(steps, column)
      == weight_at(old steps, column) + weight_of(@all, GridPoint { column, row })
  }

  @row = row
  @start_stairs()
  @split_pairs()
  @looks_taken = @leads.size
  move_to(edit @leads, row)
  @make_pairs()
  prove every column: Int {
    weight_of(@all, GridPoint { column, row }) == weight_of_leads(@leads, GridPoint { column, row })
  } by {
    only_leads_count(self, GridPoint { column, row })
  }

  add_leads(@leads, edit steps, row)
}

// Makes a lead of each waiting stair that has started by this row, unless it has ended too.
inline fn StairScan.start_stairs(edit self) {
  claim identical(@all, old @all) and @row == old @row
  claim every stair in @waiting { stair.first_row > @row }

  while @waiting.first() is some(stair) and stair.first_row <= @row {
    invariant are_in_order(@waiting) and every lead in @leads { lead.stair.first_row <= @row }

    if stair.last_row >= @row { @leads.push(Lead { stair }) }
    @waiting = @waiting[1..]
  }
}

// Makes two leads of each pair that has parted by this row.
inline fn StairScan.split_pairs(edit self) {
  claim identical(@all, old @all) and @row == old @row and identical(@waiting, old @waiting)
  claim every pair in @pairs.items() { pair.end > @row }

  while @pairs.peek() is some(next) and next.end <= @row {
    invariant is_heap(@pairs.items(), parts_sooner) and have_started(@leads, @pairs.items(), @row)
    invariant every point: GridPoint {
      weight_of_leads(@leads, point) + weight_of_pairs(@pairs.items(), point)
        == weight_of_leads(old @leads, point) + weight_of_pairs((old @pairs).items(), point)
    }

    spec (led, paired) = (@leads, @pairs.items())
    pair = @pairs.pop(parts_sooner) else panic("there's a next pair")
    @leads.push(Lead { stair: pair.left })
    @leads.push(Lead { stair: pair.right })
    prove every point: GridPoint {
      weight_of_pairs(@pairs.items(), point)
        == weight_of_pairs(paired, point) - pair.weight_at(point)
    }

    prove every point: GridPoint {
      weight_of_leads(@leads, point) == weight_of_leads(led, point) + pair.weight_at(point)
    }
  }

  proof first_parts_soonest(@pairs.items())
}

// Drops the leads that have ended, and puts the rest in order of their columns in this row.
inline fn move_to(edit leads: List<Lead>, row: Int) {
  claim if every lead in old leads { lead.stair.first_row <= row } { are_in_row(leads, row) }
  claim every point: GridPoint {
    if point.row >= row {
      weight_of_leads(leads, point) == weight_of_leads(old leads, point)
    }
  }

  if leads.is_empty() { return }
  leads.retain(lead => lead.stair.last_row >= row)
  for edit lead in leads { lead.column = lead.stair.path.column(row).expect_i128() }
  leads.sort_by(lead => lead.column)
}

// Sets aside the leads that cancel. They're in order of their columns, so as with brackets, each
// may close the last that's still open. The open ones are moved to the front, and the rest are
// dropped.
inline fn StairScan.make_pairs(edit self) {
  claim identical(@all, old @all) and @row == old @row and identical(@waiting, old @waiting)
  claim if are_in_row(old @leads, @row) { are_in_row(@leads, @row) }
  claim if every pair in (old @pairs).items() { pair.end > @row } {
    every pair in @pairs.items() { pair.end > @row }
  }

  var open = 0
  for at in 0..@leads.size {
    invariant is_heap(@pairs.items(), parts_sooner) and have_started(@leads, @pairs.items(), @row)

    invariant identical(@leads[at..], (old @leads)[at..])
    invariant every point: GridPoint {
      weight_of_leads(@leads[..open], point) + weight_of_pairs(@pairs.items(), point)
        == weight_of_leads((old @leads)[..at], point) + weight_of_pairs((old @pairs).items(), point)
    }

    spec (opened, paired) = (@leads[..open], @pairs.items())
    var lead = @leads[at]
    if open > 0 and Pair.of(@leads[open - 1], lead, @row) is some(pair) {
      @looks_taken += looks_to_pair
      if pair.end - @row >= rows_worth_pairing {
        @pairs.push(pair, parts_sooner)
        open -= 1
        prove every point: GridPoint {
          weight_of_pairs(@pairs.items(), point)
            == weight_of_pairs(paired, point) + pair.weight_at(point)
        }

        prove every point: GridPoint {
          weight_of_leads(@leads[..open], point) + pair.left.weight_at(point)
            == weight_of_leads(opened, point)
        }

        continue
      }

      lead.next_try = i128(@row) + rows_between_tries
      @leads[open - 1].next_try = lead.next_try
    }

    spec kept = @leads[..open]
    @leads[open] = lead
    open += 1
    prove identical(@leads[..open], kept + [lead])
  }

  @leads.truncate(open)
}

// Adds a step for each lead, at the column that it has in this row.
inline fn add_leads(leads: [Lead], edit steps: List<Step>, row: Int) {
  claim every column: Int {
    if are_in_row(leads, row) {
      weight_at(steps, column)
        == weight_at(old steps, column) + weight_of_leads(leads, GridPoint { column, row })
    }
  }

  for lead in leads {
    steps.push(Step { column: lead.column, weight: lead.stair.weight })
  }
}

// Returns the first of the later rows to which the stairs may add anything.
internal fn StairScan.next_row(self) -> i128 {
  claim result > @row
  claim every point: GridPoint {
    if @row < point.row < result { weight_of(@all, point) == 0 }
  }

  if @leads.any(lead => lead.stair.last_row > @row) { return i128(@row) + 1 }
  var next = no_more_rows
  if @waiting.first() is some(stair) { next = min(next, stair.first_row) }
  if @pairs.peek() is some(pair) { next = min(next, pair.end) }
  prove every point: GridPoint {
    if @row < point.row < next { weight_of(@all, point) == 0 }
  } by {
    only_leads_count(self, point)
  }

  max(next, i128(@row) + 1)
}

// About how long it takes to count the points before a row near here.
internal fn StairScan.looks_to_count(self) -> Looks { 1 + @leads.size + 2 * @pairs.size }
