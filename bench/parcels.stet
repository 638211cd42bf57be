// Times 10,000 trees sorted into 1,000 parcels. It fails if the parcels tile their estate and a
// tree isn't claimed just once, or if one estate takes too long.

import gridpoints { Fraction, Grid, GridPoint, Part, Point, Shape, Shares }
import random { Rng }
import ./common { exact, passes_in, to_the_millimetre, turned_grid }

const parcels = 1_000
const trees = 10_000

// The slowest takes 1 s on four cores and under 5 s on one.
const most_time = 10s

// Lengths are in millimetres. The estate is a square, in map coordinates.
const side = 10_000_000

fn place(east: Int, north: Int) -> Point { Point(500_000_000 + east, 5_400_000_000 + north, 1_000) }

data Plot { east: Int, north: Int, width: Int, height: Int }

// Each side is given as this many edges.
fn Plot.polygon(self, edges: Int = 1) -> Shape {
  sides = [(0, 0, 1, 0), (edges, 0, 0, 1), (edges, edges, -1, 0), (0, edges, 0, -1)]
  Shape.polygon(sides.flat_map(((x, y, right, up)) => List.filled_by(edges, at => {
    place(@east + @width * (x + right * at) / edges, @north + @height * (y + up * at) / edges)
  })))
}

fn Plot.disk(self, radius: Int) -> Shape {
  Shape.disk(place(@east + @width / 2, @north + @height / 2), Fraction(radius, 1_000))
}

table Layout | across: Int | is_tiled: Bool {
  fields     | 40          | true
  ponds      | 40          | false
  disks      | 40          | false
  strips     | 1_000       | true
}

fn Layout.parcel(self, at: Int) -> Shape {
  (width, height) = (side / @across, side * @across / parcels)
  plot = Plot { east: width * (at % @across), north: height * (at / @across), width, height }
  match self {
    :fields => plot.polygon(edges: 15)
    :ponds => plot.polygon().without([plot.disk(100_000)])
    :disks => plot.disk(500_000)
    :strips => plot.polygon()
  }
}

// One tree in ten is on the outer fence.
fn dead_trees(edit rng: Rng, grid: Grid) -> List<GridPoint> {
  estate = Plot { east: 0, north: 0, width: side, height: side }.polygon()
  sets = [Part.interior, :border].map(part => estate.points(grid, part))
  List.filled_by(trees, at => {
    set = sets[Int(at % 10 == 0)]
    set.point_at(rng.below(set.count)) else panic("the position is in range")
  })
}

fn is_quick_enough(layout: Layout, grid_name: Str, grid: Grid) -> Bool {
  var rng = random.new(17)
  (shapes, dead) = (List.filled_by(parcels, at => layout.parcel(at)), dead_trees(edit rng, grid))
  start = Clock.monotonic()
  shares = Shares.of(grid, shapes, dead)
  time = Clock.monotonic() - start

  billed = shares.claimed.sum(share => share.size)
  Console.print("{layout}, {grid_name}: {billed} billed, {shares.unclaimed.size} left, in {time}")
  if layout.is_tiled and (billed != trees or not shares.unclaimed.is_empty()) {
    panic("each tree of a tiled estate is claimed once")
  }

  time <= most_time
}

fn main() -> u8 {
  // The finest grid has too many rows for tables, and so do the strips on any.
  grids = [
    ("2.5 m, upright", Grid.square(Fraction(5, 2))),
    ("2.5 m, turned", turned_grid(place(0, 0), 2.5, to_the_millimetre)),
    ("2.5 m, from floats", turned_grid(place(0, 0), 2.5, exact)),
    ("2 cm, from floats", turned_grid(place(0, 0), 0.02, exact)),
  ]

  for layout in Layout.all {
    for (name, grid) in grids {
      if not passes_in(tries: 2, () => is_quick_enough(layout, name, grid)) { return 1 }
    }
  }

  0
}
