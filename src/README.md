# A map of the code
Start with shape.stet, which has each call that a user makes on a shape, and point_set.stet, which
has what they can ask of a set. Then read lazy/layer.stet, lazy/stair.stet and
polygon/polygon_stairs.stet, which show how a polygon is counted exactly. Most of the rest does that
job quicker, or for other shapes.

| Folder | What's in it | Start at |
|-|-|-|
| This one | What users call: fractions, grids, shapes, sets, listings and parcels. | shape.stet |
| polygon/ | Checking that a polygon is simple, counting it and making its sets. | polygon.stet, then polygon_count.stet and polygon_set.stet |
| disk/ | Counting a disk, in floats (bands, ellipse, flank, chords) or exactly (exact_disk, hull, arc, circle). | disk.stet |
| cut_outs/ | Finding what's left of a shape once others are cut out of it. | remainder.stet |
| lazy/ | A set whose runs are worked out as they're asked for, and the scans that list it. | sum.stet, then lazy_set.stet |
| table/ | A set whose runs are all written down. | tabulate.stet |
| numbers/ | Integers of any size, floor sums, searches, and floats with bounds on their errors. | whole.stet |

A module's tests are beside it, and its longer lemmas are in the proofs/ folder beside it. The tests
in ../tests use the package as a caller does, and compare it with the slow models in model.tests and
exact.tests. The scripts in ../test build and run the benchmarks in ../bench.

Import a module by a relative path, since one from the project's root fails once the package is
installed. ../slow/install.sh checks that. The gate doesn't run it, so run it after moving files.

In a subfolder, `pub` only means that another folder may use the name. Users get just the types that
../gridpoints.stet lists.

## Words
- A **run** is some points that are side by side in a row.
- A **layer** adds a weight to points in some rows, and a **sum** of layers gives 1 to each point of
  a set. A layer is a stair or a closed disk.
- A **stair** is a line that's been rounded to whole columns. Its **step** in a row adds its weight
  to each point from there to the right.
- An **island** is a disk that's the shape itself, and a **pond** is one that's cut out.
- To **cut** is only ever to take cut-outs from a shape, which leaves its **ground**.
- A **spot** is a corner in billionths, and a **vertex** is an exact place of any size.
- An edge is **clear** if floats can tell which side of it each grid point is on.
- A **track** follows an edge or a stair from row to row by one addition, while a table is written.
