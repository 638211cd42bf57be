// Times disks and ponds on very fine grids, near (0, 0) and in map coordinates. It fails if an
// answer is wrong, or if a job takes much longer on the map.

import gridpoints { Counts, Fraction, Grid, GridPoint, Point, Shape, Shares }
import random
import ./common { exact, passes_in, turned_grid }

const most_slowdown = 3

// The south-west corner of the land, in metres.
data Land { east: Int, north: Int }

const home = Land { east: 0, north: 0 }
const on_the_map = Land { east: 500_000, north: 5_400_000 }

fn Land.point(self, east: Int, north: Int) -> Point { Point(@east + east, @north + north) }

// Returns 1,000 disks, in 25 lines of 40.
fn Land.disks(self, first: (Int, Int), gap: (Int, Int), radius: Int) -> List<Shape> {
  List.filled_by(1_000, at => {
    center = @point(first.0 + gap.0 * (at % 40), first.1 + gap.1 * (at / 40))
    Shape.disk(center, Fraction(radius))
  })
}

fn Land.parcels(self) -> List<Shape> { @disks((0, 0), (320, 320), 150) }

fn Land.box(self) -> Shape {
  corners = [(0, 0), (10_000, 0), (10_000, 10_000), (0, 10_000)]
  Shape.polygon(corners.map(((east, north)) => @point(east, north)))
}

fn Land.field(self) -> Shape { @box().without(@disks((125, 200), (250, 400), 100)) }

type Steps = upright | upright_from_the_land | turned

fn Steps.grid(self, land: Land) -> Grid {
  match self {
    :upright => Grid.square(Fraction(1, 1_000))
    :upright_from_the_land => Grid.square(Fraction(1, 1_000), land.point(0, 0))
    :turned => turned_grid(Point(0, 0), 0.002, exact, degrees_apart: 90.0)
  }
}

type Job = count_parcels | sort_trees | count_field | make_set | find_positions

fn timed<E>(work: fn() fails E) -> Duration fails E {
  start = Clock.monotonic()
  work()
  Clock.monotonic() - start
}

fn Job.time(self, land: Land, steps: Steps) -> Duration {
  (grid, parcels, field) = (steps.grid(land), land.parcels(), land.field())
  match self {
    :count_parcels => timed(() => {
      wanted = Counts { interior: 70_685_833_301, border: 44 }
      for parcel in parcels {
        if parcel.count(grid) != wanted and steps is not :turned {
          panic("a disk's count is right")
        }
      }
    })
    :sort_trees => {
      trees = scattered(land.box(), grid)
      timed(() => { _ = Shares.of(grid, parcels, trees) })
    }
    :count_field => timed(() => {
      wanted = Counts { interior: 68_584_054_543_001, border: 40_044_000 }
      if field.count(grid) != wanted and steps is not :turned {
        panic("the field's count is right")
      }
    })
    :make_set => timed(() => { _ = field.points(grid, :closed) })
    :find_positions => {
      set = field.points(grid, :closed)
      timed(() => {
        for position in 0..set.count by set.count / 1_000 {
          tree = set.point_at(position) else panic("the position is in range")
          if set.position_of(tree) != position { panic("a position comes back") }
        }
      })
    }
  }
}

fn scattered(shape: Shape, grid: Grid) -> List<GridPoint> {
  var rng = random.new(17)
  set = shape.points(grid, :closed)
  List.filled_by(10_000, _ => set.point_at(rng.below(set.count)) else panic("it's in range"))
}

fn Job.is_quick_enough(self, steps: Steps) -> Bool {
  (near, far) = (@time(home, steps), @time(on_the_map, steps))
  Console.print("{self}, {steps}: {far} on the map, against {near}")
  far <= near * most_slowdown
}

fn main() -> u8 {
  for job in Job.all {
    for steps in Steps.all {
      if not passes_in(tries: 3, () => job.is_quick_enough(steps)) { return 1 }
    }
  }

  0
}
