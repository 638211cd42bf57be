// What's left of shapes like those of a map, compared with the sets of the shape and its cut-outs.
// These are too large for the model, and their corners have many more digits.

import gridpoints { Counts, Fraction, Grid, GridPoint, Part, Point, PointSet, Shape }
import random { Rng }
import ./surveys { Survey, random_survey }

data Clearing { grid: Grid, shape: Shape, cut_outs: List<Shape>, left: Shape }

// The cut-outs' corners are the shape's own, or grid points in it.
fn random_clearing(edit rng: Rng) -> Clearing? {
  Survey { grid, corners } = try random_survey(edit rng, most_corners: 20, radius_bits: 24)
  shape = Shape.polygon(corners) catch _ { return none }
  trees = shape.points(grid, :closed)
  if trees.count == 0 { return none }

  var cut_outs = List<Shape>(), left = copy shape
  for _ in 0..12 {
    var places = List<Point>()
    for _ in 0..rng.between(3, 4) {
      tree = grid.locate(try trees.point_at(rng.below(trees.count)))
      places.push(if rng.chance(0.5) { tree } else { try rng.choice(corners) })
    }

    radius = Fraction(rng.below(1 << rng.below(20)), rng.between(1, 3))
    cut_out = if rng.chance(0.6) {
      Shape.disk(places[0], radius)
    } else {
      Shape.polygon(places) catch _ { continue }
    }

    left = left.without([cut_out]) catch :circle_meets(_, _) { continue }
    cut_outs.push(cut_out)
  }

  Clearing { grid, shape, cut_outs, left }
}

// One shape's four sets.
data Sets { interior: PointSet, border: PointSet, closed: PointSet, half_open: PointSet }

fn Sets.new(shape: Shape, grid: Grid) -> Sets {
  Sets {
    interior: shape.points(grid, :interior),
    border: shape.points(grid, :border),
    closed: shape.points(grid, :closed),
    half_open: shape.points(grid, :half_open),
  }
}

// Returns the points on both sides of each end of a run, in a row that has one of the set's points.
fn ends_of_runs(edit rng: Rng, set: PointSet, others: [Sets]) -> List<GridPoint> {
  if set.count == 0 { return [] }
  row = (set.point_at(rng.below(set.count)) else panic("the position is in range")).row
  others
    .flat_map(sets => sets.closed.runs_in_row(row) + sets.interior.runs_in_row(row))
    .flat_map(run => [run.first_column - 1, run.first_column, run.last_column, run.last_column + 1])
    .map(column => GridPoint { column, row })
}

test "no point is wrongly kept or lost, and half-open points have one owner" (seed: Int) {
  var rng = random.new(seed)
  Clearing { grid, shape, cut_outs, left } = random_clearing(edit rng) else return
  all = ([left, shape].list() + cut_outs).map(each => Sets(each, grid))
  (kept, whole, taken) = (all[0], all[1], all[2..])
  for _ in 0..4 {
    sets = all[rng.below(all.size)]
    for point in ends_of_runs(
      edit rng,
      if rng.chance(0.5) { sets.border } else { sets.closed },
      all,
    ) {
      is_clear = whole.interior.has(point) and not taken.any(cut => cut.closed.has(point))
      is_barred = not whole.closed.has(point) or taken.any(cut => cut.interior.has(point))
      expect kept.interior.has(point) == is_clear
      expect not (is_barred and kept.closed.has(point))
      expect Int(kept.closed.has(point)) == Int(is_clear) + Int(kept.border.has(point))
      expect kept.half_open.has(point)
        == (whole.half_open.has(point) and not taken.any(cut => cut.half_open.has(point)))
    }
  }
}

test "counts are those of the runs, and positions go there and back" (seed: Int) {
  var rng = random.new(seed)
  Clearing { grid, left, .. } = random_clearing(edit rng) else return
  sets = Sets(left, grid)
  expect left.count(grid) == Counts { interior: sets.interior.count, border: sets.border.count }
  expect sets.closed.count == sets.interior.count + sets.border.count
  for set in [sets.interior, sets.border, sets.closed, sets.half_open] {
    if set.count == 0 { continue }
    for position in [0, rng.below(set.count), set.count - 1] {
      point = try set.point_at(position)
      expect set.position_of(point) == position
      runs = set.runs_in_row(point.row)
      expect set.count_before(point.row + 1) - set.count_before(point.row)
        == runs.sum(run => run.size())
      end = GridPoint { column: (try rng.choice(runs)).last_column, row: point.row }
      expect set.point_at(try set.position_of(end)) == end
    }
  }
}
