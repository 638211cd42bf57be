import random { Rng }
import /tests/exact { Exact, Pair, Steps }
import /tests/lengths { any_form, any_grid, any_point }
import ../fraction { Fraction }

// A disk in floats, and as the caller gave it.
data Sample { ellipse: Ellipse, steps: Steps, center: Pair, radius: Exact }

// Returns none if floats wouldn't be used, or if the disk has no rows.
fn any_sample(edit rng: Rng) -> Sample? {
  (grid, steps) = any_grid(edit rng)
  center = if rng.chance(0.5) {
    steps.origin
  } else {
    any_point(edit rng, rng.below(30), any_form(edit rng))
  }

  radius = Fraction(1 + rng.below(1 << rng.between(10, 40)), 1 + rng.below(2_000))
  ellipse = if rng.chance(0.5) {
    try Ellipse.of(try grid.frame, try center.rough(), try radius.rough())
  } else {
    try Ellipse.anchored(grid, center, try radius.rough())
  }

  (first, end) = ellipse.rows()
  if first == end { return none }
  Sample { ellipse, steps, center: exact.of_point(center), radius: exact.of_fraction(radius) }
}

// The square of the distance from the center, in radii.
fn Sample.level(self, coordinates: Pair) -> Exact {
  offset = @steps.place_at(coordinates).sub(@center)
  offset.dot(offset).div(@radius.squared())
}

fn Sample.has(self, coordinates: Pair) -> Bool { @level(coordinates).is_at_most(exact.of_int(1)) }

fn pair_of(point: GridPoint) -> Pair {
  Pair { x: exact.of_int(point.column), y: exact.of_int(point.row) }
}

// Changes a step in columns and rows to one in which the floats' ellipse is a circle of radius 1.
fn Ellipse.in_radii(self, step: Pair) -> Pair {
  Pair {
    x: step.x.sub(exact.of_float(@lean).mul(step.y)).div(exact.of_float(@half_width)),
    y: step.y.div(exact.of_float(@half_height)),
  }
}

fn Ellipse.offset_of(self, coordinates: Pair) -> Pair {
  center = Pair { x: exact.of_float(@column), y: exact.of_float(@row) }
  @in_radii(coordinates.sub(pair_of(@anchor)).sub(center))
}

fn Ellipse.any_row(self, edit rng: Rng) -> Int {
  (first, end) = @rows()
  depth = rng.below(max((end - first) >> rng.below(12), 1))
  if rng.chance(0.5) { first + depth } else { end - 1 - depth }
}

// Returns the chords along a band's rows, and those of any flanks that it has.
fn any_chords(edit rng: Rng, ellipse: Ellipse) -> List<Chords> {
  first = ellipse.any_row(edit rng)
  end = first + 2 + rng.below(1 << rng.between(8, 20))
  flanks = [Flank.left(ellipse, first, end), Flank.right(ellipse, first, end)]
  [ellipse.row_chords(first, end)].list()
    + flanks.filter_map(flank => flank?.chords).filter(chords => chords.lines > 0)
}

fn Chords.start_of(self, line: Int) -> Pair { pair_of(@origin.plus(line, @across)) }

// These are worked out just as chords.stet does.
fn Chords.middle_of(self, line: Int) -> F64 { @middle.first + @middle.step * F64(line) }

fn Chords.square_of(self, line: Int) -> F64 {
  offset = @offset.first + @offset.step * F64(line)
  @radius * @radius - offset * offset
}

test "the ellipse is within its error bound of the disk, all the way around" (seed: Int) {
  var rng = random.new(seed)
  sample = any_sample(edit rng) else return
  ellipse = sample.ellipse
  for _ in 0..5 {
    row = ellipse.any_row(edit rng)
    height = ellipse.height_of(row)
    (middle, side) =
      (ellipse.column + ellipse.lean * height, if rng.chance(0.5) { 1.0 } else { -1.0 })
    [inside, near, outside] = Bound.all.map(bound => {
      Pair {
        x: exact.of_float(middle + side * ellipse.reach_at(height, bound))
          .add(exact.of_int(ellipse.anchor.column)),
        y: exact.of_int(row),
      }
    }) else panic("there are three")

    offset = ellipse.offset_of(near)
    if height.abs() <= ellipse.half_height {
      expect offset.dot(offset).is_near(sample.level(near), ellipse.error)
    }

    if ellipse.reach_at(height, :inside) > 0.0 { expect sample.has(inside) }
    expect not sample.has(outside)
  }
}

test "the disk's true chords are between the shortest and the longest that the bounds allow" (
  seed: Int,
) {
  var rng = random.new(seed)
  sample = any_sample(edit rng) else return
  for chords in any_chords(edit rng, sample.ellipse) {
    line = rng.below(chords.lines)
    square = chords.square_of(line)
    shortest = max(square - chords.square_error, 0.0).sqrt() - chords.middle_error
    longest = max(square + chords.square_error, 0.0).sqrt() + chords.middle_error
    middle =
      chords.start_of(line).plus(exact.of_float(chords.middle_of(line)), pair_of(chords.along))
    for side in [-1.0, 1.0] {
      if shortest > 0.0 {
        expect sample.has(middle.plus(exact.of_float(side * shortest), pair_of(chords.along)))
      }

      expect not sample.has(middle.plus(exact.of_float(side * longest), pair_of(chords.along)))
    }
  }
}

// The square's error usually has room for the middle's as well, so this measures the middle alone.
// The center and the lean have few digits, since their roundings count as moving the ellipse.
test "a chord's middle is within its error bound" (seed: Int) {
  var rng = random.new(seed)
  rough = (any_sample(edit rng) else return).ellipse
  ellipse = Ellipse {
    ..rough,
    column: shortened(rough.column),
    row: shortened(rough.row),
    lean: shortened(rough.lean),
  }

  for chords in any_chords(edit rng, ellipse)[1..] { expect_middle(edit rng, ellipse, chords) }
  row = rough.any_row(edit rng)
  expect_middle(edit rng, rough, rough.row_chords(row, rough.rows().1))
}

fn shortened(n: F64) -> F64 { (n * 16.0).round() / 16.0 }

fn expect_middle(edit rng: Rng, ellipse: Ellipse, chords: Chords) {
  line = rng.below(chords.lines)
  (start, step) =
    (ellipse.offset_of(chords.start_of(line)), ellipse.in_radii(pair_of(chords.along)))
  nearest = start.dot(step).div(step.dot(step)).neg()
  expect exact.of_float(chords.middle_of(line)).is_near(nearest, chords.middle_error)
}
