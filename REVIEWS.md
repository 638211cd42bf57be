# Reviews

## 2027-01-08, at 023a92a
**No bug found.** An optimized caller was compared with a separate model in exact Python arithmetic.

- 18,000 polygons and disks, with up to 8 cut-outs: counts, runs and positions for all four parts,
  and refusals. Grids were skewed, mirrored, from floats, very thin or far away, and corners were on
  grid points or a hair off. Large shapes, of up to 9,000 corners, were compared on sampled rows, and
  with their count on the same grid described by other steps.
- 95,000 small estates for `Shares.of`, with shared edges, overlaps, ponds as parcels and repeats.
- 548,000 outlines, half of them not simple, and 1,200 large ones with one corner moved onto another
  edge or corner.
- Shapes at each end of the rows and columns, counts of 2^63 - 1 and 2^63, the largest disk, odd text
  for `parse`, and 40,000 floats there and back.
- Times for 1,000 parcels and 10,000 points (under 1 s on grids of 2.5 m and 2 cm), and for cut-outs
  that repeat, nest, fan out, cross or make a checkerboard (under 4 s to cut).
- The README's three examples run in a fresh importing project, and the one on parcels proves there.

### For the owner to decide
README.md or NOTES.md names each of these gaps. The grid is the integers unless one is given.

1. **A fence tree can be billed twice.** The boxes (0, 0) to (10, 10) and (10, -10) to (20, 0) don't
   overlap, and both claim (10, 0). So do the triangles (0, 0), (4, 0), (5, 5) and (6, 0), (10, 0),
   (5, 5) at their tip. That's what the ticket asks, but the bills add up to more than the trees.
2. **The order of the parcels can change a bill.** Of the boxes (0, 0) to (10, 10) and (10, 0) to
   (20, 10), whichever is listed first claims (10, 10). The ticket's allowance would give it to both,
   and the spec's rule on shared edges forbids that.
3. **Listing the border of a large, ragged polygon can take minutes.** Take 50,000 corners, with
   corner i at the angle 2πi / 50,000 and the distance 500,000 - (7,919 i² mod 100,003), rounded to
   whole numbers. Its `:border` set is made in 0.05 s, but `runs()` takes 220 s to give its 336,575
   points. They're right, and walking the edges in Python lists them in 0.2 s. The fence of
   bench/forest.stet, in whole centimetres on a 1 cm grid, takes 40 s if it's ragged by 300 m, and
   0.5 s if by 2 m.
4. **Round parcels are slow on a very fine grid in map coordinates.** Sorting 10,000 points into 1,000
   disks of radius 150 m near (500,000, 5,400,000) takes 10 s on four cores on a 1 mm grid, and 0.03 s
   on a 2 cm one. Moving the grid's origin to such a disk didn't make it quicker to count.

## 2027-01-08, at cad85dc
A second review, which looked where the first didn't. **It found one bug, of speed,** and no wrong
answer or panic.

### Bug: listing a modest disk takes minutes on a finely staggered grid
- **Input.** The grid has origin (0, 0), column step (1, 0) and row step (0.6180339887498949,
  0.000001), whose two numbers come from `Fraction.from_float`. That's the golden-ratio lattice, a
  usual way to spread a million samples evenly over a square. Take the `:closed` set of the disk at
  (1/2, 1/2) of radius 1/4, and go through `runs()` or `iter()`.
- **Right answer.** Its 196,327 points, in a few seconds at most. The set is made in 2 ms. Asking that
  same set for `runs_in_row` of every row from 0 to 1,000,000 gives the same list in 2.3 s, and exact
  Python takes 3.6 s. The README warns that a thin disk is slow to count, but not to list.
- **What it did.** In an optimized build, `runs()` took 279 s and `iter()` took 237 s. The runs are
  right.
- **Other inputs that show it.** With 0.00001 in the row step, 19,618 points take 17 s. With a row
  step of exactly (0.618034, 0.000001), 196,336 take 25 s. With the integers described by the steps
  (987, 610) and (610, 377), the 31,417 points of the disk at (0, 0) of radius 100 take 8 s. On the
  first grid, the 250,000 points of the box (1/4, 1/4) to (3/4, 3/4) take 24 s.

### What else was tried
- 7,000 shapes were compared with a new exact model in Python, on sampled rows and positions of all
  four parts. They were circles through many grid points or a hair off, disks with ponds, and fields up
  to 10^8 wide with up to 50 cut-outs that often share corners and edges. Grids were stretched,
  staggered, turned by floats or described by long steps. Plain disks of under 300,000 rows were also
  counted row by row.
- 367 such scenes, each with a call of `Shares.of`, gave the same output in an importing program's
  development, optimized and release builds, on one core, under Valgrind, as JavaScript and as Wasm.
- Sorting 10,000 points into 1,000 parcels took under 2 s on grids of 2.5 m and 2 cm, for slanted
  strips with float corners, those strips less 20 roads, and rings around one center.
- Disks with radii from 1.8 × 10^9 to 10^30, on a turned grid, report their overflow in about 0.1 s
  or less.

### For the owner to decide
The README's "Speed" names the cause of each of these gaps. They go on from the list above.

5. **Cutting ponds out one call at a time is slow.** Taking 1,000 from a forest of 50,000 corners takes
   82 s, against 0.09 s in one list.
6. **Cut-outs that miss a shape cost time and memory.** Giving each of 1,000 boxes that tile an estate
   the estate's whole list of 1,000 small yards, of 20 corners each, takes 30 s and 740 MB.
7. **Cut-outs along the same fences take the square of their number.** Cutting the boxes (0, 0) to
   (i, i) from the box (0, 0) to (10,000, 10,000) takes 0.9 s for i up to 2,000, and 14 s up to 8,000.
8. **Gap 4 affects ponds, and their positions too.** A 10 km box near (500,000, 5,400,000), less 1,000
   ponds of radius 100 m, takes 29 s to count on a 2 mm grid that's turned by floats, and 0.02 s on a
   1 cm one. A position there and back then takes 27 ms, with a few dozen ponds in its row at most,
   where the README gives 0.5 to 1.5 µs for each.
