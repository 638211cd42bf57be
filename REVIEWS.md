# Reviews

## 2027-01-08, at 023a92a
**No bug found.** An optimized caller was compared with a separate model in exact Python arithmetic.

- 18,000 polygons and disks, with up to 8 cut-outs: counts, runs and positions for all four parts,
  and refusals. Grids were skewed, mirrored, from floats, very thin or far away, and corners were on
  grid points or a hair off. Large shapes, of up to 9,000 corners, were compared on sampled rows, and
  with their count on the same grid described by other steps.
- 95,000 small estates for `Shares.of`, with shared edges, overlaps, ponds as parcels and repeats.
- 548,000 outlines, half of them not simple, and 1,200 large ones with one corner moved onto another
  edge or corner.
- Shapes at each end of the rows and columns, counts of 2^63 - 1 and 2^63, the largest disk, odd text
  for `parse`, and 40,000 floats there and back.
- Times for 1,000 parcels and 10,000 points (under 1 s on grids of 2.5 m and 2 cm), and for cut-outs
  that repeat, nest, fan out, cross or make a checkerboard (under 4 s to cut).
- The README's three examples run in a fresh importing project, and the one on parcels proves there.

### For the owner to decide
README.md or NOTES.md names each of these gaps. The grid is the integers unless one is given.

1. **A fence tree can be billed twice.** The boxes (0, 0) to (10, 10) and (10, -10) to (20, 0) don't
   overlap, and both claim (10, 0). So do the triangles (0, 0), (4, 0), (5, 5) and (6, 0), (10, 0),
   (5, 5) at their tip. That's what the ticket asks, but the bills add up to more than the trees.
2. **The order of the parcels can change a bill.** Of the boxes (0, 0) to (10, 10) and (10, 0) to
   (20, 10), whichever is listed first claims (10, 10). The ticket's allowance would give it to both,
   and the spec's rule on shared edges forbids that.
3. **Listing the border of a large, ragged polygon can take minutes.** Take 50,000 corners, with
   corner i at the angle 2πi / 50,000 and the distance 500,000 - (7,919 i² mod 100,003), rounded to
   whole numbers. Its `:border` set is made in 0.05 s, but `runs()` takes 220 s to give its 336,575
   points. They're right, and walking the edges in Python lists them in 0.2 s. The fence of
   bench/forest.stet, in whole centimetres on a 1 cm grid, takes 40 s if it's ragged by 300 m, and
   0.5 s if by 2 m.
4. **Round parcels are slow on a very fine grid in map coordinates.** Sorting 10,000 points into 1,000
   disks of radius 150 m near (500,000, 5,400,000) takes 10 s on four cores on a 1 mm grid, and 0.03 s
   on a 2 cm one. Moving the grid's origin to such a disk didn't make it quicker to count.
