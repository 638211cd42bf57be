// A disk on a grid. Its other parts differ from its closed one only by the few points that are
// exactly on the circle, which are kept as stairs.

import ../fraction { Fraction }
import ../grid { Grid, GridPoint }
import ../lazy/layer { Layer, Looks, no_more_rows, weight_of }
import ../lazy/stair { Stair, add_span, negated }
import ../numbers/whole { Whole, big_gcd_is_right }
import ../plane { Point }
import ../run { Step, moment_of, weight_at }
import ../terms { Counts, Overflow, Part, checked_count }
import ./bands { Bands }
import ./circle { Circle, cell_of, is_in_disk }
import ./ellipse { Ellipse }
import ./exact_disk { ExactDisk, rows_have_the_disk }

pub data Disk { center: Point, radius: Fraction }

fn Disk.ellipse(self, grid: Grid) -> Ellipse? {
  (frame, radius) = (try grid.frame, try @radius.rough())
  if @center.rough() is some(center) and Ellipse.of(frame, center, radius) is some(near) {
    return near
  }

  Ellipse.anchored(grid, @center, radius)
}

// The disk's numbers don't suit floats, so it's counted without them.
pub spec fn Disk.is_exact_on(self, grid: Grid) -> Bool { @ellipse(grid) is none }

pub spec fn Disk.has(self, grid: Grid, part: Part, point: GridPoint) -> Bool {
  is_in_disk(@center, @radius, part, grid.site_of(point))
}

// With no more rows than this, a disk is tried in floats alone before anything exact is set up.
const few_rows = 2_048

pub fn Disk.count(self, grid: Grid) -> Counts fails Overflow {
  if @ellipse(grid) is some(ellipse) {
    (first, end) = ellipse.rows()
    if end - first <= few_rows {
      tally = ellipse.tally(first, end)
      if tally.unclear.is_empty() { return Counts { interior: tally.count, border: 0 } }
    }
  }

  closed = ClosedDisk.of(self, grid, :island) else return Counts { interior: 0, border: 0 }
  Counts { interior: closed.count - closed.border.size, border: closed.border.size }
}

// How a disk's rows are counted.
type Method = bands(Bands) | exact(Box<ExactDisk>)

// Whether a disk is added to a set or taken out of it.
pub table Role | weight: Int {
  island       | 1
  pond         | -1
}

// The points that are inside or on a circle. They're all within the first and last rows.
pub type ClosedDisk {
  pub readonly circle: Circle,
  pub readonly role: Role,
  method: Method,
  border: List<GridPoint>,
  pub readonly count: Int,
  pub readonly first_row: Int,
  pub readonly last_row: Int,
}
  claim if @method is :exact(exact) {
    exact.are_of(@circle)
      and @circle.has_border(@border)
      and @first_row == exact.first_row
      and @last_row == exact.last_row
      and @count == exact.points_before(@last_row + 1)
  }

// Returns none if the disk lies between two rows.
pub fn ClosedDisk.of(disk: Disk, grid: Grid, role: Role) -> ClosedDisk? fails Overflow {
  claim if succeeds and result is some(closed) { closed.role == role }
  claim if succeeds and big_gcd_is_right() and disk.is_exact_on(grid) {
    match result {
      some(closed) => closed.is_exact() and closed.circle.is_of(disk.center, disk.radius, grid)
      none => every point: GridPoint {
        every part: Part { not disk.has(grid, part, point) }
      }
    }
  }

  circle = Circle(disk.center, disk.radius, grid)
  ellipse = disk.ellipse(grid) else return ClosedDisk.without_floats(circle, role)
  (first_row, end) = ellipse.rows()
  if first_row == end { return none }
  (bands, border) = Bands.of(ellipse, circle)
  count = bands.count()
  ClosedDisk { circle, role, method: :bands(bands), border, count, first_row, last_row: end - 1 }
}

fn ClosedDisk.without_floats(take circle: Circle, role: Role) -> ClosedDisk? fails Overflow {
  (exact, border) = try ExactDisk.of(circle)
  (count, first_row, last_row) = (checked_count(exact.count()), exact.first_row, exact.last_row)
  ClosedDisk { circle, role, method: :exact(Box.of(exact)), border, count, first_row, last_row }
}

pub fn ClosedDisk.count_before(self, row: Int) -> Int {
  claim if @is_exact() { result == @points_before(row) }

  if row <= @first_row { return 0 }
  if row > @last_row { return @count }
  match @method {
    :bands(bands) => bands.count_before(@circle, row)
    :exact(exact) => exact.count_before(row).expect_int()
  }
}

// Guesses the row of a position that's in 0..count.
pub fn ClosedDisk.likely_row(self, position: Int) -> Int? {
  if @method is :bands(bands) { bands.likely_row(position) } else { none }
}

pub ClosedDisk is Layer {
  fn first_row(self) -> Int { @first_row }
  fn last_row(self) -> Int { @last_row }

  fn count_from(self, row: Int) -> Whole {
    claim if @is_exact() { result.value() == @share_from(row) }

    Whole(@role.weight * (@count - @count_before(row)))
  }

  fn add_steps(self, edit steps: List<Step>, row: Int) {
    claim if @is_exact() { moment_of(steps) == moment_of(old steps) + @share_in(row) }
    claim every column: Int {
      weight_at(steps, column)
        == weight_at(old steps, column) + @weight_at(GridPoint { column, row })
    }

    if not (@first_row <= row <= @last_row) { return }
    (first, end) = @columns(row)
    steps.push(Step { column: first, weight: @role.weight })
    steps.push(Step { column: end, weight: -@role.weight })
  }

  // This goes by the disk's own columns, even if they come from floats. If they don't,
  // `exact_disk_has_its_weight` shows that they're those of its circle.
  spec fn weight_at(self, point: GridPoint) -> Int {
    if not (@first_row <= point.row <= @last_row) { return 0 }
    (first, end) = match @method {
      :bands(_) => @columns(point.row)
      :exact(exact) => (exact.first_column(point.row), exact.end_column(point.row))
    }

    @signed(Int(first <= point.column) - Int(end <= point.column))
  }

  spec fn share_before(self, row: Int) -> Int { @signed(@points_before(row)) }
  spec fn is_exact(self) -> Bool { @method is :exact(_) }
}

// Returns the first of the later rows that may have a point.
pub fn ClosedDisk.next_row(self, row: Int) -> i128 {
  claim result > row
  claim every point: GridPoint {
    if row < point.row < result { @weight_at(point) == 0 }
  } by {
    if @is_exact() { exact_disk_has_its_weight(self, point) }
  }

  if row < @first_row { return @first_row }
  if row >= @last_row { return no_more_rows }
  if @method is :exact(exact) { exact.next_row(row) } else { i128(row) + 1 }
}

// An exact count walks along each hull, from the last mark before the row.
const looks_to_count_exactly = 16

// About how long `count_before` takes.
pub fn ClosedDisk.looks_to_count(self) -> Looks {
  match @method {
    :bands(bands) => bands.looks_to_count()
    :exact(_) => looks_to_count_exactly
  }
}

// Returns the first column of one of the disk's rows, and the column after its last.
pub fn ClosedDisk.columns(self, row: Int) -> (i128, i128) {
  match @method {
    :bands(bands) => bands.columns(@circle, row)
    :exact(exact) => exact.columns(row)
  }
}

// Returns the stairs that take the closed disk to this part of it. For the border, they're all of
// it.
pub fn ClosedDisk.border_stairs(self, part: Part) -> List<Stair> {
  claim if @is_exact() {
    every point: GridPoint { weight_of(result, point) == @change_at(part, point) }
  }

  var stairs = List<Stair>()
  for at, point in @border {
    invariant if @is_exact() {
      every other: GridPoint {
        weight_of(stairs, other)
          == if @border[..at].has(other) { @change_at(part, other) } else { 0 }
      }
    }

    prove if @is_exact() {
      @circle.side_of(cell_of(point)) == 0 and not @border[..at].has(point)
    }

    weight = match part {
      :interior => -1
      :border => 1
      :closed => 0
      :half_open => Int(@circle.keeps(point)) - 1
    }

    column = Whole(point.column)
    add_span(edit stairs, Whole(point.row), column, column, weight)
  }

  stairs
}

// Returns the stairs that a part of what's left needs on this circle, once the closed disk is taken
// out of it. Nothing is taken out of the border.
pub fn ClosedDisk.bank_stairs(self, part: Part) -> List<Stair> {
  // In all, the half-open part loses just the disk's half-open points, the interior loses its
  // closed ones, and the closed part loses its interior. The border gains the circle.
  claim if @is_exact() {
    every point: GridPoint {
      (change, closed) = (weight_of(result, point), Int(@circle.has(:closed, point)))
      match part {
        :interior => change == 0
        :closed => change - closed == -Int(@circle.has(:interior, point))
        :half_open => change - closed == -Int(@circle.has(:half_open, point))
        :border => change == Int(@circle.has(:border, point))
      }
    }
  }

  lost: Part = match part {
    :interior => :closed
    :closed => :interior
    :half_open => :half_open
    :border => return @border_stairs(:border)
  }

  negated(@border_stairs(lost))
}

pub spec fn ClosedDisk.points_before(self, row: Int) -> Int {
  if row <= @first_row { return 0 }
  if row <= @last_row and @method is :exact(exact) { exact.points_before(row) } else { @count }
}

internal spec fn ClosedDisk.change_at(self, part: Part, point: GridPoint) -> Int {
  Int(@circle.has(part, point)) - Int(part is not :border and @circle.has(:closed, point))
}

spec fn ClosedDisk.signed(self, points: Int) -> Int {
  if @role is :island { points } else { -points }
}

pub proof fn exact_disk_has_its_weight(disk: ClosedDisk, point: GridPoint) {
  require disk.is_exact()
  claim disk.weight_at(point) == disk.signed(Int(disk.circle.has(:closed, point)))

  if disk.method is :exact(exact) { rows_have_the_disk(exact.value, disk.circle, cell_of(point)) }
}
