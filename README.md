# gridpoints
Counts, lists and indexes the grid points inside huge polygons and disks, exactly. Corners may be
fractions, and the grid may be skewed or offset. A polygon is counted by floor sums along its edges,
so a triangle with 5 × 10^18 points takes microseconds.

Add it to your program with `stet add PATH/TO/THIS/FOLDER local/gridpoints`.

```stet
import local/gridpoints { Fraction, Grid, Point, Shape }

fn main() {
  // Point(15, 26, 10) is (1.5, 2.6): a third number is the denominator of both.
  grid = Grid(origin: Point(0, 0), column_step: Point(3, 0), row_step: Point(15, 26, 10))
  field = Shape.polygon([Point(0, 0), Point(60_005, 0, 10), Point(5_000, 4_000)])

  counts = field.count(grid)
  Console.print("{counts.interior} inside, and {counts.border} on the border")

  trees = field.points(grid, :closed)
  if trees.point_at(999_999) is some(tree) {
    Console.print("the millionth is in row {tree.row}, at {grid.locate(tree)}")
  }

  pond = Shape.disk(Point(1, 1, 2), Fraction(2)).points(Grid.integers(), :interior)
  for run in pond.runs() { Console.print("row {run.row}: {run.first_column} to {run.last_column}") }
}
```

demo/main.stet is a longer example, which `stet run demo/main.stet` builds and runs.

## Calls
| Call | What it gives |
|-|-|
| `Fraction(7, 2)`, `Fraction.parse("3.5")`, `from_float`, `from_big` | An exact number of any size. A denominator of 0 panics, except in `parse`, which gives none. |
| `Point(3, 4)`, `Point(3, 4, 10)`, `Point { x, y }` | A place, from integers or from two Fractions. |
| `Grid(origin, column_step, row_step)`, `Grid.square(spacing, origin)`, `Grid.integers()` | A grid. It fails with `FlatGrid` if the steps are zero or parallel. |
| `grid.locate(point)` | Exactly where a `GridPoint { column, row }` is. |
| `Shape.polygon(corners)` | A polygon, convex or not, in either direction. It fails with `BadPolygon` if it crosses or touches itself, or has fewer than three corners. |
| `Shape.disk(center, radius)` | A disk. It fails with `NegativeRadius`. |
| `shape.count(grid)` | The `interior` and `border` counts. |
| `shape.points(grid, part)` | A `PointSet` of the `:interior`, the `:border`, both (`:closed`), or `:half_open`. |
| `set.count`, `set.has(point)`, `set.count_before(row)` | How many points there are, whether one is there, and how many are in earlier rows. |
| `set.runs()`, `set.runs_in_row(row)`, `set.iter()` | The runs of neighboring points, or each point. Both ends of a run are included. |
| `set.point_at(position)`, `set.position_of(point)` | Each other's inverses. Positions start at 0, and go by rising row and then rising column. |

**The half-open rule** keeps a border point if a tiny step to the right, and a far tinier one up,
leads inside. So a box keeps its left and bottom edges, and polygons that tile an area claim each of
its points once. A disk keeps the left half of its circle and its lowest point.

**Overflow.** `count` and `points` fail with `Overflow` if a count doesn't fit an Int, or if the shape
reaches a row or a column that doesn't. For a disk, that count is of the interior and border
together, whichever part you ask for. Once you have a set, nothing that you ask of it can fail.

## Speed
bench/survey.stet is a planting survey in map coordinates, on a 2.5 m grid that's turned by 17
degrees. These times are the same whether its steps are given to the millimetre or taken from floats.
Run on both grids, it peaks at 10 MB, including its own input.

| Job | Four cores | One core |
|-|-|-|
| 20,000 parcels of 4 to 60 corners made and counted, with the runs of 2,000 listed | 20 ms | 20 ms |
| 2,000 disks with radii of 100 to 800 m counted | 1.1 ms | 1.1 ms |
| A forest of 50,000 corners made, with its 550,000 runs listed, and 100,000 positions there and back | 14 ms | 20 ms |
| A disk of radius 10^8 m counted, with 1,000 positions there and back | 2.5 ms | 5 ms |

These are from bench/main.stet, on four cores.

| Shape | Points | Making its set | A position, there and back |
|-|-|-|-|
| Triangle on a skewed grid | 5 × 10^18 | 0.03 ms | 0.05 ms |
| Ring of 1,000,000 corners | 4 × 10^18 | 1.3 s, after 0.1 s to check it | 3 ms |
| Comb with 2,000 edges in every row | 10^15 | 1 ms | 4 ms |
| Disk of radius 10^6 | 3 × 10^12 | 0.3 ms | 0.001 ms |
| The largest disk that fits | 9 × 10^18 | 30 ms | 0.002 ms |

Most of the work is done in floats, each with a bound on its error. Whatever is too close to call is
done again in exact arithmetic, so rounding can cost time but doesn't change an answer.

- **Counting a polygon** takes about 10 ns for each edge. An edge takes 0.5 to 10 µs if it passes
  through a grid point, ends on a row, crosses 32,768 rows or more, or is more than about 10^9 steps
  or units from the origin.
- **A polygon's set keeps its runs** if its edges cross fewer than about 2,000 rows each, on average.
  That takes four bytes for each run, or eight if it's over 65,000 columns wide, and a question
  then takes under a microsecond. So use `shape.count` if you only want a count. For any other
  polygon, and for `:border`, a question takes time for each edge that crosses the rows it looks at.
- **Checking a polygon** of over 128 corners is about ten times quicker if they're decimals of up to
  nine places. It slows down if a great many edges are level with each other: 100,000 take 0.2 s.
- **A disk's time** grows as the cube root of its count. One that's extremely thin in columns and
  rows, or more than about 10^9 steps from the origin, is counted wholly in exact arithmetic, which
  takes 100 to 1,000 times as long.
- **A large shape uses all the cores,** unless `STET_CORES` sets a limit.

## What's proved
These are about the exact arithmetic, except for the last.
- The adding, multiplying, dividing and comparing of integers is exact at any size.
- A floor sum in integers equals adding up its terms one by one. Along an edge, it adds up exactly
  the first column of each row that's on the edge's line, or past it.
- A corner, once it's in whole numbers, is changed to the column and row that lead back to it.
- Of two edges that run along one line in opposite directions, the half-open rule keeps just one.
- In a set that doesn't keep its runs, `position_of` gives back the position that `point_at` was
  given. A row's runs are in order, and never overlap or touch.
- In any set, `point_at` gives a point just when the position is in `0..count`.

These cover the calls that return. Three things are checked as it runs, and would panic: that kept
runs add up to the floor sums, and in any other set, that a row has no point twice and that the row
which `point_at` picks has the point that it needs.

## What's only tested
- That the edges and corners add up to the right points, and so that counts equal listings, that
  neighbors never share a point, and that `point_at` undoes `position_of`. Random shapes on random
  grids are compared with testing each point. Huge ones are compared with Pick's theorem, and with
  the same grid with its rows and columns swapped.
- All the work in floats, and its error bounds, which most counts rest on. It's compared with exact
  arithmetic, on shapes that have points on their outlines or a hair away.
- In a set that keeps its runs, that positions go there and back, and that runs are in order and
  apart. Its answers are compared with those of a set that doesn't.
- Everything about disks' counts, which are also compared with published values up to radius 10^9.
- Refusing polygons that cross themselves, reducing and reading fractions, `locate`, and where
  overflow begins.
