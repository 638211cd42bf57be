# gridpoints
How many trees fit on a planting grid inside this boundary, and where is the millionth one? This
Stet package answers such questions exactly. It counts, lists and indexes the grid points inside a
polygon or a disk. Corners may be fractions, the grid may be skewed or offset, and ponds, yards and
roads may be cut out. Counting a polygon never visits its points, so a triangle with 5 × 10^18 of
them takes microseconds.

## Counting points, and finding one
Add the package to your program with `stet add PATH/TO/THIS/FOLDER local/gridpoints`, which takes a
few minutes the first time. Then make a grid and a shape, and ask the shape for its count or for its
set of points.

```stet
import local/gridpoints { Grid, Point, Shape }

fn main() {
  // Trees are 3 m apart, in rows that are 2.6 m apart and each shifted by 1.5 m.
  // Point(15, 26, 10) is (1.5, 2.6), since a third number is the denominator of both.
  grid = Grid(origin: Point(0, 0), column_step: Point(3, 0), row_step: Point(15, 26, 10))
  field = Shape.polygon([Point(0, 0), Point(60_005, 0, 10), Point(5_000, 4_000)])

  counts = field.count(grid)
  Console.print("{counts.interior} trees fit inside the fence, and {counts.border} on it")

  // The closed part has both of those. Positions start at 0.
  trees = field.points(grid, :closed)
  if trees.point_at(999_999) is some(tree) {
    Console.print("the millionth is in row {tree.row}, at {grid.locate(tree)}")
  }

  for run in trees.runs_in_row(1_500) {
    Console.print("row 1500 goes from column {run.first_column} to {run.last_column}")
  }
}
```
It prints this:
```text
1537524 trees fit inside the fence, and 2129 on it
the millionth is in row 627, at (10173/2, 8151/5)
row 1500 goes from column 875 to 925
```

A grid point is named by its column and row, and `grid.locate` says where it is. A run is some
points that are side by side in a row. `stet run demo/main.stet` runs a longer example.

## Calls
| Call | What it gives |
|-|-|
| `Fraction(7, 2)`, `Fraction.parse("3.5")`, `from_float`, `from_big` | An exact number of any size. A denominator of 0 panics, except in `parse`, which gives none. |
| `Point(3, 4)`, `Point(3, 4, 10)`, `Point { x, y }` | A place, from integers or from two Fractions. |
| `Grid(origin, column_step, row_step)`, `Grid.square(spacing, origin)`, `Grid.integers()` | A grid. It fails with `FlatGrid` if the steps are zero or parallel. |
| `grid.locate(point)` | Exactly where a `GridPoint { column, row }` is. |
| `Shape.polygon(corners)` | A polygon, convex or not, in either direction. It fails with `BadPolygon` if it crosses or touches itself, or has fewer than three corners. |
| `Shape.disk(center, radius)` | A disk. It fails with `NegativeRadius`. |
| `shape.without(cut_outs)` | What's left once a list of polygons and disks is cut out. It fails with `BadCutOut`. |
| `shape.count(grid)` | The `interior` and `border` counts. |
| `shape.points(grid, part)` | A `PointSet` of the `:interior`, the `:border`, both (`:closed`), or `:half_open`. |
| `set.count`, `set.has(point)`, `set.count_before(row)` | How many points there are, whether one is there, and how many are in earlier rows. |
| `set.runs()`, `set.runs_in_row(row)`, `set.iter()` | The runs of neighboring points, or each point. Both ends of a run are included. |
| `set.point_at(position)`, `set.position_of(point)` | Each other's inverses. Positions start at 0, and go by rising row and then rising column. |
| `Shares.of(grid, parcels, points)` | The points that each parcel has `claimed`, and those left `unclaimed`. It fails with `Overflow`. |

**The half-open rule** keeps a border point if a tiny step to the right, and a far tinier one up,
leads inside. So a box keeps its left and bottom edges, and polygons that tile an area claim each of
its points once. A disk keeps the left half of its circle and its lowest point. A disk of radius 0
is one point of border, which the rule leaves out.

**Overflow.** `count` and `points` fail with `Overflow` if a count doesn't fit an Int, or if the
shape reaches a row or a column that doesn't. For a disk, that count is of the interior and border
together, whichever part you ask for. The working in between has no limit, and once you have a set,
nothing that you ask of it can fail.

## Cut-outs
`without` cuts polygons and disks out of a shape. What's left is a shape like any other, with one
row order across all its pieces. Below, a pond means any disk that's cut out.

```stet
import local/gridpoints { Fraction, Grid, Point, Shape }

fn main() {
  grid = Grid(origin: Point(0, 0), column_step: Point(3, 0), row_step: Point(15, 26, 10))
  field = Shape.polygon([Point(0, 0), Point(600, 0), Point(500, 400), Point(50, 350)])
  pond = Shape.disk(Point(400, 300), Fraction(45))
  road = Shape.polygon([Point(-50, 100), Point(700, 250), Point(700, 258), Point(-50, 108)])

  ground = field.without([pond, road])
  Console.print("{ground.count(grid).interior} of {field.count(grid).interior} trees still fit")
}
```
```text
23858 of 25220 trees still fit
```

Polygons may overlap, touch or share edges with each other and with the shape, and may reach outside
it, miss it, split it or cover it. A disk may lie wholly inside, outside or around another shape.
Their order changes no point, and cutting again is the same as giving one longer list.

| Part | What's left in it |
|-|-|
| `:interior` | The points strictly inside the shape, and neither in nor on any cut-out. |
| `:border` | The others that have interior ground as near as you like, such as a pond's bank. A seam between two cut-outs is in no part, and nor is a stretch of fence that one covers from inside. |
| `:closed` | Both of those. |
| `:half_open` | The shape's half-open points that are in no cut-out's half-open part. |

Cutting out a disk of radius 0 turns an interior point into border. A shape of radius 0 stays one
point of border, unless it's inside a cut-out.

**There are two refusals,** whatever the grid. Positions start at 0, and if you cut again, they go
on from the earlier lists.
- `:circle_meets(first, second)`: a circle crosses or touches another outline that was given. It
  names one such pair, each as an `Outline`, which is `:shape` or `:cut_out(position)`. So a road
  can't run through a pond, unless you give the pond as a polygon.
- `:has_cut_outs(position)`: that cut-out has cut-outs of its own.

**Overflow is judged on what's left.** A shape with too many points gets its answer if few enough
remain, and a road may run on beyond any row or column. But a disk that would overflow alone still
does if its circle borders what's left.

## Sorting points into parcels
`Shares.of` says which parcel each of some grid points belongs to. Any shape can be a parcel, with
or without cut-outs.

```stet
import local/gridpoints { Grid, GridPoint, Point, Shape, Shares }

fn main() {
  west = Shape.polygon([Point(0, 0), Point(10, 0), Point(10, 10), Point(0, 10)])
  east = Shape.polygon([Point(10, 0), Point(20, 0), Point(20, 10), Point(10, 10)])
  dead = [(5, 10), (10, 5), (20, 5), (25, 5)].map(((column, row)) => GridPoint { column, row })

  grid = Grid.integers()
  shares = Shares.of(grid, [west, east], dead)
  Console.print("west replants {shares.claimed[0].map(tree => grid.locate(tree))}")
  Console.print("east replants {shares.claimed[1].map(tree => grid.locate(tree))}")
  Console.print("nobody replants {shares.unclaimed.map(tree => grid.locate(tree))}")
}
```
```text
west replants [(5, 10)]
east replants [(10, 5), (20, 5)]
nobody replants [(25, 5)]
```

- A parcel claims the points of its half-open part, even if another parcel overlaps it there.
- A point of the **outer fence,** which is on a border but in no parcel's half-open part, goes to
  the first listed parcel that has it on its border, and to no other. That's so whether the parcels
  share an edge, only touch or overlap. Above, west would claim (10, 10), or east if it were listed
  first.
- So if no two parcels overlap, the shares and the unclaimed points add up to just the points given.

Each list keeps the order of the points, and a point that's given twice is listed twice. Either list
may be empty. If any parcel's closed part overflows, the call fails with that, whatever the points.

## Speed and memory
Most jobs take milliseconds. For example, 20,000 ordinary parcels are made and counted in 20 ms, and
the largest disk that fits is counted in 30 ms. [bench/README.md](bench/README.md) has more times.
Most of the work is done in floats, and whatever is too close to call is done again in exact
arithmetic, so rounding can cost time but doesn't change an answer. A large shape uses all the
cores, unless `STET_CORES` sets a limit.

**Use `shape.count` if you only want a count,** since a set can take much more memory. A polygon's
set usually writes down all its runs in a **table**, and then answers a question in under a
microsecond. That takes about 24 bytes for each row and four for each run, or eight if it's over
65,000 columns wide, which can come to 2.5 GB. A table is made if the edges cross fewer than about
2,000 rows each, on average, with at most 2^24 rows and 2^29 crossings in all. What's left of a
polygon follows the same rule, with a pond's row counted as 130 crossings. A plain disk has no
table, and nor has a plain polygon's `:border`.

| Job | It usually takes | It's slower in these cases |
|-|-|-|
| Making a polygon | About 0.1 µs for each corner. | A polygon of over 128 corners takes ten times as long if they aren't decimals of up to nine places. A great many edges that are level with each other take up to 5 µs each. |
| Counting a polygon, or what's left of one | About 10 ns for each edge. | An edge takes 0.5 to 10 µs if it passes through a grid point, ends on a row, crosses 32,768 rows or more, or is over about 10^9 steps or units from the origin. |
| Counting a disk or a pond | A time that grows as the cube root of its count. | It takes 100 to 1,000 times as long if it's extremely thin or slanted in columns and rows, is over 2^62 steps from the origin, or has over 45 digits in its grid or 90 in its radius. More digits are never refused, but take longer still: with 50, a radius of 10^7 takes 2 s. |
| Finding a position without a table | About 0.5 to 1.5 µs for each edge or pond in its row. | In a huge polygon it takes 10 µs or more. It takes milliseconds if a row has thousands of edges or ponds, or if the polygon has a million corners. |
| Listing without a table | Up to 1 µs for each corner and 0.04 to 10 µs for each run. It starts at once, however large the set. | It skips empty rows, but visits those whose points are all in a pond, or in a cut-out of a disk. After a stretch of them it searches past the rest, which can take a millisecond or more. |
| Cutting | 1 to 4 µs for each corner and each crossing of two edges. | It takes longer where many edges lie along each other. Each call starts again from the first shape, so give many cut-outs in one list. |
| Passing over a cut-out that misses | 10 to 50 ns for each corner. | It may cost a full cut if it and the shape are both long and pass close by each other. So may the whole list, if a circle all but touches an outline, or if hundreds of circles nest or lie beside a polygon of thousands of corners. |
| Sorting points into parcels | 0.1 s for 10,000 points and 1,000 parcels, on four cores. | Each parcel is asked about each point. Parcels that have no tables take up to about 1 s, or 5 s on one core. |

**What's left keeps every cut-out,** even one that missed, since a later cut is refused if a circle
meets it. A corner takes 16 bytes if it's in decimals of up to nine places, and about 100 otherwise.
So 1,000 parcels that are each given the same 1,000 yards of 20 corners take 370 MB.

## What's proved
**Your count is tested, and not proved.** `shape.count` is only tested, whatever the shape. For most
ordinary shapes, it's also only tested that a set has the right points, since no proof covers
rounding in floats. What's proved is mostly that a set's answers agree with each other.

These are proved for every set:
- A row's runs are in order, and never overlap or touch.
- `has`, `point_at` and `position_of` agree with the runs and with `count_before`.
- If you find a point by its position and ask for its position, you get the same one back.

These are proved for a polygon's set, and for what's left if it has a table or no circle borders it.
For most disks and ponds they're only tested, since those are counted in floats.
- `set.count` and `count_before` are what the runs add up to.
- `runs()` and `iter()` list `count` points, each at its own position.
- If you ask for a point's position and look that position up, you get the same point back.

Without a table, the last two assume that asking for a row never panics, which is only tested.

With a table, it's proved that `point_at` gives a point just when the position is in `0..count`.
Without one, it searches for the row and checks it on every call, and a wrong row would panic. A
listing is proved to pass over only empty rows, unless it searches, and then it checks the row in
the same way.

### Where no floats are used
- **A disk that doesn't suit floats,** such as an extremely thin one, is proved to have just the
  right points in its set. All six rules above are proved of it too, with the same assumption.
- **A polygon that has no table** is proved to have a point just if the edges that cross the point's
  row on its left add up to inside, with a rule for a point that's on an edge or a corner. That this
  sum is the usual meaning of inside is only tested.
- **If two such polygons both have a point by the half-open rule,** it's in the interior of one, or
  one short step from it leads inside both, so they overlap there. For polygons that have tables,
  it's only tested that neighbors never both claim a point of an edge or a corner.

### Numbers, grids and polygons
- A `Fraction` that's made from integers is that number, its denominator is positive, and two are
  `==` just when they're the same number.
- A grid has the origin and steps that it was given, and is refused just when the steps are zero or
  parallel. `Point(x, y)` and `locate` are exact. A corner, once it's in whole numbers, is changed
  to the column and row that lead back to it.
- Integers are added, multiplied, divided and compared exactly at any size. The formula that counts
  the points under an edge in integers equals adding up its rows one by one.
- A polygon has three corners or more. The exact check never refuses one that doesn't cross or touch
  itself, and the edges that it names do meet. That the check is given your corners and their
  positions, and that a polygon which is accepted doesn't cross itself, are only tested.

### Cut-outs
That what's left has the right points is only tested, but these steps are proved:
- An empty list gives the same shape back. A list is refused as `has_cut_outs` just when it has such
  a shape, and the first is named.
- The place where two edges are found to cross is on both their lines.
- Taking out a disk that doesn't suit floats takes just its half-open points from the half-open
  part, its closed ones from the interior and its interior from the closed part, and adds its circle
  to the border. Which disks to take out, and adding them to the set, are only tested.

### Parcels
These are proved of the sets that `shape.points` gives, whose points are mostly only tested.
- A point is unclaimed just when it's in no parcel's closed set, and just when no parcel claims it.
- A parcel claims no point outside its closed set.
- A parcel claims every given point of its half-open set, and claims any other point only if it's in
  no parcel's half-open set and no earlier parcel's closed set. Both assume that a closed set has
  all of the half-open one, which is only tested.
- Two parcels both claim a point only if it's in both their half-open sets. That those never share a
  point unless the parcels overlap is only tested.
- Each list has its points in the order that they were given, and as many times.
- The call never succeeds if a parcel's closed set overflows.

### What the proofs leave out
All these proofs cover only the calls that return. Looking up a point, a position or a row in a
finished table is proved never to panic, but making a set or listing all of one isn't. No claim says
when `count`, `points` or `Shares.of` has to succeed. What's said of fractions, grids and a disk's
points assumes that the `gcd` of Stet's `big` package is right, which is only tested.

Your program's first `stet prove` proves a few of the package's claims again, which takes 10 to 30
s.

## What's checked as it runs
A call would panic if one of these were false, or if an index or a sum were out of range.
- A table's runs add up to the count that the edges and ponds give, and stay within its columns.
- In any other set, a row has no point twice, each run has an end, and the row which `point_at` or a
  listing picks has the point that it needs.
- No circle meets an outline of what's kept, once cut-outs that miss have been dropped.
- The outlines of what's left close up, and an edge whose numbers are made smaller keeps the sum of
  its columns.
- A count isn't negative, and a square root from `big` is right.
- A corner for which a polygon is refused is between the ends of the edge whose line it's on.

## What's only tested
- **Counts and sets** of random shapes on random grids are compared with testing each point. Huge
  ones are compared with Pick's theorem, with published counts for disks up to radius 10^9, and with
  the same grid with its rows and columns swapped.
- **The work in floats,** which most counts rest on, is compared with exact arithmetic, on shapes
  that have points on their outlines or a hair away. Its errors are also measured in exact
  fractions, and have to be within their bounds.
- **What cut-outs leave** is compared with testing each point of small random fields, and with the
  sets of the shape and of each cut-out for large ones. No point may be wrongly kept or lost, and
  each half-open point has to go to what's left or to a cut-out, never to both. Refusals are
  compared with testing each pair of outlines, and dropping the cut-outs that miss with keeping them
  all.
- **Parcels** of random estates are compared with testing each point. Those that don't overlap have
  to list each point once. Which overflow `Shares.of` reports is tested by examples.
- **The check of a polygon** is compared with testing each pair of edges, for every outline of up to
  five corners on a small board and for random near misses. One that's accepted has to keep its
  corners, and be turned the right way.
- **The limits at which the package changes its way of working** are tried from both sides, for
  width, height, distance, digits and corners. No test is large enough to reach 2^29 crossings in a
  table, or 2^31 corners.
- **Reading and printing fractions, converting floats, and where overflow begins** have tests too.
  Disks of any width and slant are tried, to see that one which fits gets its answer.
- **Speed** is shown only by how soon a test ends. That goes for counting a huge polygon without
  visiting its rows, checking one in less than the square of its corners, and skipping empty rows.
- **The examples on this page** are run, and have to print what's shown.

To work on the package itself, start with the map in [src/README.md](src/README.md).
