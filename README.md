# gridpoints
Counts, lists and indexes the grid points inside huge polygons and disks, exactly. Corners may be
fractions, the grid may be skewed or offset, and ponds, yards and roads may be cut out. A polygon is
counted by floor sums along its edges, so a triangle with 5 × 10^18 points takes microseconds.

Add it to your program with `stet add PATH/TO/THIS/FOLDER local/gridpoints`.

```stet
import local/gridpoints { Fraction, Grid, Point, Shape }

fn main() {
  // Point(15, 26, 10) is (1.5, 2.6): a third number is the denominator of both.
  grid = Grid(origin: Point(0, 0), column_step: Point(3, 0), row_step: Point(15, 26, 10))
  field = Shape.polygon([Point(0, 0), Point(60_005, 0, 10), Point(5_000, 4_000)])

  counts = field.count(grid)
  Console.print("{counts.interior} inside, and {counts.border} on the border")

  trees = field.points(grid, :closed)
  if trees.point_at(999_999) is some(tree) {
    Console.print("the millionth is in row {tree.row}, at {grid.locate(tree)}")
  }

  pond = Shape.disk(Point(1, 1, 2), Fraction(2)).points(Grid.integers(), :interior)
  for run in pond.runs() { Console.print("row {run.row}: {run.first_column} to {run.last_column}") }
}
```

demo/main.stet is a longer example, which `stet run demo/main.stet` builds and runs.

## Calls
| Call | What it gives |
|-|-|
| `Fraction(7, 2)`, `Fraction.parse("3.5")`, `from_float`, `from_big` | An exact number of any size. A denominator of 0 panics, except in `parse`, which gives none. |
| `Point(3, 4)`, `Point(3, 4, 10)`, `Point { x, y }` | A place, from integers or from two Fractions. |
| `Grid(origin, column_step, row_step)`, `Grid.square(spacing, origin)`, `Grid.integers()` | A grid. It fails with `FlatGrid` if the steps are zero or parallel. |
| `grid.locate(point)` | Exactly where a `GridPoint { column, row }` is. |
| `Shape.polygon(corners)` | A polygon, convex or not, in either direction. It fails with `BadPolygon` if it crosses or touches itself, or has fewer than three corners. |
| `Shape.disk(center, radius)` | A disk. It fails with `NegativeRadius`. |
| `shape.without(cut_outs)` | What's left once a list of polygons and disks is cut out. It fails with `BadCutOut`. |
| `shape.count(grid)` | The `interior` and `border` counts. |
| `shape.points(grid, part)` | A `PointSet` of the `:interior`, the `:border`, both (`:closed`), or `:half_open`. |
| `set.count`, `set.has(point)`, `set.count_before(row)` | How many points there are, whether one is there, and how many are in earlier rows. |
| `set.runs()`, `set.runs_in_row(row)`, `set.iter()` | The runs of neighboring points, or each point. Both ends of a run are included. |
| `set.point_at(position)`, `set.position_of(point)` | Each other's inverses. Positions start at 0, and go by rising row and then rising column. |
| `Shares.of(grid, parcels, points)` | The points that each parcel has `claimed`, and those left `unclaimed`. It fails with `Overflow`. |

**The half-open rule** keeps a border point if a tiny step to the right, and a far tinier one up,
leads inside. So a box keeps its left and bottom edges, and polygons that tile an area claim each of
its points once. A disk keeps the left half of its circle and its lowest point. A disk of radius 0 is
one point of border, which the rule leaves out.

**Overflow.** `count` and `points` fail with `Overflow` if a count doesn't fit an Int, or if the shape
reaches a row or a column that doesn't. For a disk, that count is of the interior and border
together, whichever part you ask for. The working in between has no limit, and once you have a set,
nothing that you ask of it can fail.

## Cut-outs
What's left of a shape is a shape like any other, with one row order across all its pieces.

```stet
import local/gridpoints { Fraction, Grid, Point, Shape }

fn main() {
  grid = Grid(origin: Point(0, 0), column_step: Point(3, 0), row_step: Point(15, 26, 10))
  field = Shape.polygon([Point(0, 0), Point(600, 0), Point(500, 400), Point(50, 350)])
  pond = Shape.disk(Point(400, 300), Fraction(45))
  road = Shape.polygon([Point(-50, 100), Point(700, 250), Point(700, 258), Point(-50, 108)])

  ground = field.without([pond, road])
  Console.print("{ground.count(grid).interior} trees fit")  // 23858, of the field's 25220
}
```

Polygons may overlap, touch or share edges with each other and with the shape, and may reach outside
it, miss it, split it or cover it. A disk may lie wholly inside, outside or around another shape.
Their order changes no point, and cutting again is the same as giving one longer list.

| Part | What's left in it |
|-|-|
| `:interior` | The points strictly inside the shape, and neither in nor on any cut-out. |
| `:border` | The others that have interior ground as near as you like, such as a pond's bank. A seam between two cut-outs is in no part, and nor is a stretch of fence that one covers from inside. |
| `:closed` | Both of those. |
| `:half_open` | The shape's half-open points that are in no cut-out's half-open part. |

Cutting out a disk of radius 0 turns an interior point into border. A shape of radius 0 stays one
point of border, unless it's inside a cut-out.

**There are two refusals,** whatever the grid. Positions start at 0, and if you cut again, they go on
from the earlier lists.
- `:circle_meets(first, second)`: a circle crosses or touches another outline that was given. It names
  one such pair, each as an `Outline`, which is `:shape` or `:cut_out(position)`. So a road can't run
  through a pond, unless you give the pond as a polygon.
- `:has_cut_outs(position)`: that cut-out has cut-outs of its own.

**Overflow is judged on what's left.** A shape with too many points gets its answer if few enough
remain, and a road may run on beyond any row or column. But a disk that would overflow alone still
does if its circle borders what's left.

## Sorting points into parcels
`Shares.of` takes any shapes as parcels, with or without cut-outs, and any list of grid points.

```stet
import local/gridpoints { Grid, GridPoint, Point, Shape, Shares }

fn main() {
  west = Shape.polygon([Point(0, 0), Point(10, 0), Point(10, 10), Point(0, 10)])
  east = Shape.polygon([Point(10, 0), Point(20, 0), Point(20, 10), Point(10, 10)])
  dead = [(5, 10), (10, 5), (20, 5), (25, 5)].map(((column, row)) => GridPoint { column, row })

  shares = Shares.of(Grid.integers(), [west, east], dead)
  Console.print("west replants {shares.claimed[0].size}")  // 1, at (5, 10)
  Console.print("east replants {shares.claimed[1].size}")  // 2, at (10, 5) and (20, 5)
  Console.print("nobody replants {shares.unclaimed.size}")  // 1, at (25, 5)
}
```

- A parcel claims the points of its half-open part, even if another parcel overlaps it there.
- A point of the **outer fence,** which is on a border but in no parcel's half-open part, goes to the
  first listed parcel that has it on its border, and to no other. That's so whether the parcels share
  an edge, only touch or overlap. Above, west would claim (10, 10), or east if it were listed first.
- So if no two parcels overlap, the shares and the unclaimed points add up to just the points given.

Each list keeps the order of the points, and a point that's given twice is listed twice. Either list
may be empty. If any parcel's closed part overflows, the call fails with that, whatever the points.

## Speed
bench/survey.stet is a planting survey in map coordinates, on a 2.5 m grid that's turned by 17
degrees. These times are the same whether its steps are given to the millimetre or taken from floats.
Run on both grids, it peaks at 10 MB, including its own input.

| Job | Four cores | One core |
|-|-|-|
| 20,000 parcels of 4 to 60 corners made and counted, with the runs of 2,000 listed | 20 ms | 20 ms |
| 2,000 disks with radii of 100 to 800 m counted | 1.1 ms | 1.1 ms |
| A forest of 50,000 corners made, with its 550,000 runs listed, and 100,000 positions there and back | 14 ms | 20 ms |
| A disk of radius 10^8 m counted, with 1,000 positions there and back | 2.5 ms | 5 ms |

These are from bench/main.stet, on four cores.

| Shape | Points | Making its set | A position, there and back |
|-|-|-|-|
| Triangle on a skewed grid | 5 × 10^18 | 0.03 ms | 0.01 ms |
| Ring of 1,000,000 corners | 4 × 10^18 | 1.3 s, after 0.1 s to check it | 0.8 ms |
| Comb with 2,000 edges in every row | 10^15 | 1 ms | 1.3 ms |
| Disk of radius 10^6 | 3 × 10^12 | 0.3 ms | 0.001 ms |
| The largest disk that fits | 9 × 10^18 | 30 ms | 0.002 ms |

bench/forest.stet cuts 1,000 ponds, 1,000 yards and 20 roads out of a forest of 50,000 corners.

| Grid | Cutting | Counting | Making a set | 10,000 positions, there and back |
|-|-|-|-|-|
| 2.5 m, with everything to the millimetre | 0.1 s | 1 ms | 0.1 s | 1 ms |
| 2.5 m, with everything from floats | 0.2 s | 1 ms | 0.3 s | 1 ms |
| 2 cm, from floats, which is too fine for a table | 0.2 s | 70 ms | 0.5 s | 1.5 s |

bench/parcels.stet sorts 10,000 trees into 1,000 parcels. Each parcel is asked about each point.

| Parcels | Four cores | One core |
|-|-|-|
| Fields of 60 corners, fields with ponds, or disks, on a 2.5 m grid | 0.1 s | 0.3 s |
| The same on a 2 cm grid, which is too fine for tables | 0.3 s | 1.3 s |
| Strips 10 km long, on a grid that's given to the millimetre | 0.3 s | 1 s |
| The same on a grid from floats | 1.1 s | 4.6 s |

bench/map.stet has grids of 1 and 2 mm. Its times are the same near (0, 0) and in map coordinates.

| Job | Four cores |
|-|-|
| 1,000 disks of radius 150 m counted, or 10,000 trees sorted into them | 0.1 s |
| A 10 km field with 1,000 ponds counted, or its set made | 0.1 s |
| 1,000 positions in that set, there and back | 0.05 s |

bench/listings.stet goes through sets that have few points for their rows and edges, on one core.

| Set | Points | Listing it |
|-|-|-|
| A disk on the golden-ratio lattice, whose rows are a millionth of a column apart | 196,327 | 0.6 s |
| A box on that lattice | 250,000 | 0.2 s |
| A disk on the integers, described by the steps (987, 610) and (610, 377) | 31,417 | 0.01 s |
| The border of a ragged fence of 50,000 corners, with or without cut-outs | 336,575 | 0.2 s |

Most of the work is done in floats, each with a bound on its error. Whatever is too close to call is
done again in exact arithmetic, so rounding can cost time but doesn't change an answer.

- **Counting a polygon** takes about 10 ns for each edge. An edge takes 0.5 to 10 µs if it passes
  through a grid point, ends on a row, crosses 32,768 rows or more, or is more than about 10^9 steps
  or units from the origin.
- **A polygon's set keeps its runs** if its edges cross fewer than about 2,000 rows each, on average,
  and it has at most 2^24 rows and 2^29 crossings. That takes about 24 bytes for each row and four
  for each run, or eight if it's over 65,000 columns wide, which can come to 2.5 GB. A question then
  takes under a microsecond. So use `shape.count` if you only want a count. For any other polygon,
  and for `:border`, a question takes time for each edge that crosses the rows it looks at.
- **A listing** starts at once, however large the set. Without a table, it takes up to about 1 µs for
  each corner, and from 0.04 to 10 µs for each run, however many rows are empty and however many edges
  cross them. It does visit the rows whose points are all in a pond, or in a cut-out of a disk. Once
  a stretch of those has taken about as long as a search would, it searches past the rest, which can
  take a millisecond or more.
- **Checking a polygon** of over 128 corners is about ten times quicker if they're decimals of up to
  nine places. If a great many edges are level with each other, it takes up to 5 µs for each corner.
- **A disk's time** grows as the cube root of its count, and hardly depends on where it is. It's
  counted wholly in exact arithmetic if it's extremely thin or slanted in columns and rows, or more
  than 2^62 steps from the origin. That takes 100 to 1,000 times as long. So it is if its grid has over
  45 digits, or its radius over 90, and then more digits take longer still: with 50, a radius of 10^7
  takes 2 s.
- **Cutting** takes 1 to 4 µs for each corner and each crossing of two edges, and longer where many
  edges lie along each other. Each call starts again from the first shape, so give many cut-outs in
  one list. What's left is counted as polygons and disks are.
- **A cut-out that misses** takes 10 to 50 ns for each corner, so bench/misses.stet gives 1,000 parcels
  their estate's 1,000 yards in 0.2 s. It may take the full time if it and the shape are both long and
  pass close by each other. So may the whole list, if a circle all but touches an outline, or if
  hundreds of circles nest or lie beside a polygon of thousands of corners.
- **What's left keeps every cut-out,** for a later cut's refusals. A corner takes 16 bytes if it's in
  decimals of up to nine places, and about 100 otherwise. That's 370 MB for those 1,000 parcels.
- **What's left of a polygon keeps its runs** by the same rule as a polygon, for any part, with a
  pond's row counted as 130 crossings. Otherwise a position takes about 0.5 to 1.5 µs for each edge
  or pond in its row, so milliseconds if there are thousands.
- **A large shape uses all the cores,** unless `STET_CORES` sets a limit.

## What's proved
The proofs mostly show that a set's answers agree with each other. **For most ordinary shapes, that
the set has the right points is only tested,** since no proof covers rounding in floats.
`shape.count` is only tested, whatever the shape.

How far the proofs go depends on how a set was made:
- A **table** is a polygon's set that keeps its runs. Most ordinary polygons have one.
- An **exact polygon** is any other polygon's set, such as a huge one's, or a polygon's `:border`.
- A **float disk** is counted in floats, as most disks are.
- An **exact disk** is any other, such as one that's too thin for floats.

| Rule | Table | Exact polygon | Float disk | Exact disk |
|-|-|-|-|-|
| A row's runs are in order, and never overlap or touch | proved | proved | proved | proved |
| `has`, `point_at` and `position_of` agree with the runs and `count_before` | proved | proved | proved | proved |
| `point_at` gives a point just when the position is in `0..count` | proved | checked | checked | checked |
| `position_of` gives back the position that `point_at` was given | proved | proved | proved | proved |
| `point_at` gives back the point that `position_of` was given | proved | proved* | tested | proved* |
| `set.count` and `count_before` are what the runs add up to | proved | proved | tested | proved |
| `runs()` and `iter()` list `count` points, each at its own position | proved | proved* | tested | proved* |
| The set has just the shape's points | tested | see below | tested | proved |
| Half-open neighbors never both claim a point of an edge or a corner | tested | see below | | |

\* Given that asking for a row of the set never panics, which is only tested.

"Checked" means that `point_at` searches for the position's row, and checks it on every call. A wrong
row would panic, and that this never happens is only tested. `runs()` and `iter()` are proved to pass
over only empty rows, unless they search for the next row, which they then check in the same way.

- **An exact polygon has a point** just if the edges that cross the point's row on its left add up to
  inside, with a rule for a point that's on an edge or a corner. That this sum is the usual meaning of
  inside is only tested.
- **If two exact half-open polygons both have a point,** it's in the interior of one of them, or one
  short step from it leads inside both. So they overlap there.
- **The exact check of a polygon never refuses a simple one,** and the edges that it names do meet. A
  polygon has three corners or more. That the check is given your corners and their positions, and
  that an accepted polygon is simple, are only tested.
- **A `Fraction` that's made from integers is that number,** its denominator is positive, and two are
  `==` just when they're the same number.
- **A grid has the origin and steps that it was given,** and is refused just when the steps are zero or
  parallel. `Point(x, y)` and `locate` are exact. A corner, once it's in whole numbers, is changed to
  the column and row that lead back to it.
- **Integers are added, multiplied, divided and compared exactly** at any size, and a floor sum in
  integers equals adding up its terms one by one.

**For what's left of a shape,** the first seven rules in the table stand as for a table if it
keeps its runs. Otherwise they stand as for a float disk if a circle borders it, and as for an
exact polygon if none does. That it has the right points is only tested, but for these steps:
- An empty list gives the same shape back. A list is refused as `has_cut_outs` just when it has such
  a shape, and the first is named.
- The place where two edges are found to cross is on both their lines.
- Taking out an exact disk takes just its half-open points from the half-open part, its closed ones
  from the interior and its interior from the closed part, and adds its circle to the border. Which
  disks to take out, and adding them to the set, are only tested.

**For points sorted into parcels,** these are proved of the sets that `shape.points` gives. How far
those have the right points is said above.
- A point is unclaimed just when it's in no parcel's closed set, and just when no parcel claims it.
- A parcel claims no point outside its closed set.
- A parcel claims every given point of its half-open set, and claims any other point only if it's in
  no parcel's half-open set and no earlier parcel's closed set. Both assume that a closed set has all
  of the half-open one, which is only tested.
- Two parcels both claim a point only if it's in both their half-open sets. That those never share a
  point unless the parcels overlap is only tested.
- Each list has its points in the order that they were given, and as many times.
- The call never succeeds if a parcel's closed set overflows.

All these proofs cover only the calls that return. Looking up a point, a position or a row in a
finished table is proved never to panic, but making a set or listing all of one isn't. No claim says
when `count`, `points` or `Shares.of` has to succeed. What's said of fractions, grids and a disk's
points assumes that the `gcd` of Stet's `big` package is right, which is only tested.

Your program's first `stet prove` proves a few of the package's claims again, which takes 10 to 30 s.

## What's checked as it runs
Each of these would panic, as would any index or sum that's out of range.
- A table's runs add up to the polygon's floor sums, and stay within its columns.
- In any other set, a row has no point twice, each run has an end, and the row which `point_at` or a
  listing picks has the point that it needs.
- No circle meets an outline of what's kept, once cut-outs that miss have been dropped.
- The outlines of what's left close up, and an edge whose numbers are made smaller keeps the sum of
  its columns.
- A count isn't negative, and a square root from `big` is right.
- A corner for which a polygon is refused is between the ends of the edge whose line it's on.

## What's only tested
- All that the table above calls tested, and that `shape.count` agrees with the sets. Random shapes on
  random grids are compared with testing each point. Huge ones are compared with Pick's theorem, with
  published counts for disks up to radius 10^9, and with the same grid with its rows and columns
  swapped.
- Which points are left by cut-outs: that none is inside a cut-out or outside the shape, that none is
  lost, and that each half-open point goes to what's left or to a cut-out, never to both. Small random
  fields are compared with testing each point, and large ones with the sets of the shape and of each
  cut-out. That a cut is refused just when a circle meets an outline is compared with testing each
  pair. Dropping the cut-outs that miss is compared with keeping them all.
- That the bills of parcels which don't overlap add up to the trees. Random estates are compared with
  testing each point, and tiled ones, with or without gaps, have to list each point once. Which
  overflow `Shares.of` reports is tested by examples.
- All the work in floats, which most counts rest on. Its answers are compared with exact arithmetic,
  on shapes that have points on their outlines or a hair away. The errors of corners, crossings,
  ellipses and chords are also measured in exact fractions, and have to be within their bounds.
- The limits at which the package changes its way of working. Shapes are tried on both sides of those
  on width, height, distance, digits and corners. No test is large enough to reach 2^29 crossings in a
  table, or 2^31 corners.
- That a polygon which crosses or touches itself is refused, and that one which is accepted keeps its
  corners and is turned the right way. Every outline of up to five corners on a small board is
  compared with testing each pair of edges, and so are random near misses.
- Reading and printing fractions, converting floats, and where overflow begins. Disks of any width
  and slant are tried, to see that one which fits gets its answer.
- That counting a huge polygon doesn't visit its rows, with or without cut-outs, that checking one
  doesn't take the square of its corners, and that a listing doesn't visit its empty rows. These are
  shown only by how soon they end.
