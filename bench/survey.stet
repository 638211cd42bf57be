// Times a regional planting survey in map coordinates, on a grid whose steps are given to the
// millimetre and on one whose steps are taken exactly from floats. The answers go to standard
// output, and the times, which leave out drawing the random shapes, to standard error.
//
// An argument sets how many metres the forest's corners stray from a smooth outline.
import gridpoints { Fraction, Grid, Point, PointSet, Shape }
import math { tau }
import random { Rng }
import ./common { exact, to_the_millimetre, turned_grid }

const parcels = 20_000
const ponds = 2_000
const forest_corners = 50_000

// A surveyed place, in millimetres.
data Place { east: Int, north: Int }

const middle = Place { east: 500_000_123, north: 5_400_000_456 }

fn millimetres(metres: F64) -> Int { (metres * 1_000.0).round().to_int() else panic("finite") }

fn Place.point(self) -> Point { Point(@east, @north, 1_000) }

fn Place.toward(self, angle: F64, metres: F64) -> Place {
  Place {
    east: @east + millimetres(metres * angle.cos()),
    north: @north + millimetres(metres * angle.sin()),
  }
}

fn anywhere(edit rng: Rng) -> Place { middle.toward(tau * rng.float(), 30_000.0 * rng.float()) }

fn draw_parcel(edit rng: Rng) -> List<Place> {
  center = anywhere(edit rng)
  corners = 4 + rng.below(57)
  radius = 30.0 + 370.0 * rng.float()
  List.filled_by(corners, at => {
    angle = tau * (F64(at) + 0.8 * rng.float()) / F64(corners)
    center.toward(angle, radius * (0.5 + 0.5 * rng.float()))
  })
}

fn draw_forest(edit rng: Rng, raggedness: F64) -> List<Place> {
  List.filled_by(forest_corners, at => {
    angle = tau * F64(at) / F64(forest_corners)
    bays = 1_200.0 * (5.0 * angle).sin() + 500.0 * (23.0 * angle).sin()
    middle.toward(angle, 19_000.0 + bays - raggedness * rng.float())
  })
}

// What a job found, boiled down to one number, and how long it took.
type Tally { digest: Int = 0, time: Duration = 0s }

fn Tally.note(edit self, answer: Int) { @digest = @digest *% 31 +% answer }

fn Tally.note_runs(edit self, set: PointSet) {
  for run in set.runs() {
    @note(run.row *% 1_000_003 +% run.first_column *% 1_009 +% run.size())
  }
}

fn Tally.report(self, job: Str) -> Duration {
  Console.print("{job}: {@digest}")
  Log.line("{job}: {(@time.float_seconds() * 1_000.0).to_fixed(2)} ms")
  @time
}

fn survey_parcels(grid: Grid, edit rng: Rng) -> Tally {
  var tally = Tally {}
  for _ in 0..parcels / 100 {
    batch = List.filled_by(100, _ => draw_parcel(edit rng))
    start = Clock.monotonic()
    for at, places in batch {
      parcel = Shape.polygon(places.map(place => place.point()))
      counts = parcel.count(grid)
      tally.note(counts.interior * 100 + counts.border)
      if at % 10 == 0 { tally.note_runs(parcel.points(grid, :half_open)) }
    }

    tally.time += Clock.monotonic() - start
  }

  tally
}

fn survey_ponds(grid: Grid, edit rng: Rng) -> Tally {
  var tally = Tally {}
  drawn = List.filled_by(ponds, _ => (anywhere(edit rng), 100_000 + rng.below(700_001)))
  start = Clock.monotonic()
  for (center, radius) in drawn {
    counts = Shape.disk(center.point(), Fraction(radius, 1_000)).count(grid)
    tally.note(counts.interior * 100 + counts.border)
  }

  tally.time = Clock.monotonic() - start
  tally
}

fn survey_forest(grid: Grid, edit rng: Rng, raggedness: F64) -> Tally {
  var tally = Tally {}
  places = draw_forest(edit rng, raggedness)
  start = Clock.monotonic()
  forest = Shape.polygon(places.map(place => place.point()))
  trees = forest.points(grid, :half_open)
  tally.note_runs(trees)
  gate = places[0].point()
  for question in 0..100_000 {
    tree = trees.point_at(rng.below(trees.count)) else panic("the position is in range")
    place = grid.locate(tree)
    if question % 10_000 == 0 { Console.print("  {place}") }
    tally.note(tree.column + Int(place == gate))
    tally.note(trees.position_of(tree) else panic("the tree is in the forest"))
  }

  tally.time = Clock.monotonic() - start
  tally
}

fn survey_huge_disk(grid: Grid, edit rng: Rng) -> Tally {
  var tally = Tally {}
  center = anywhere(edit rng)
  start = Clock.monotonic()
  trees = Shape.disk(center.point(), Fraction(100_000_000)).points(grid, :half_open)
  tally.note(trees.count)
  for _ in 0..1_000 {
    tree = trees.point_at(rng.below(trees.count)) else panic("the position is in range")
    tally.note(tree.column)
    tally.note(trees.position_of(tree) else panic("the tree is in the disk"))
  }

  tally.time = Clock.monotonic() - start
  tally
}

fn survey(name: Str, raggedness: F64, length: fn(F64) -> Fraction) -> Duration {
  grid = turned_grid(Point(499_987_654, 5_400_012_347, 1_000), 2.5, length)
  var rng = random.new(17)
  survey_parcels(grid, edit rng).report("{name}, parcels")
    + survey_ponds(grid, edit rng).report("{name}, small disks")
    + survey_forest(grid, edit rng, raggedness).report("{name}, forest")
    + survey_huge_disk(grid, edit rng).report("{name}, huge disk")
}

fn main() {
  raggedness = Env.args().first()?.to_float() else 300.0
  rounded = survey("millimetres", raggedness, to_the_millimetre)
  floats = survey("floats", raggedness, exact)
  Log.line("in all: {((rounded + floats).float_seconds() * 1_000.0).to_fixed(2)} ms")
}
