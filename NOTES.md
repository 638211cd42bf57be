# Notes

## Open questions about the spec
- **Which half does the half-open rule keep?** The spec doesn't say. We keep left and bottom edges,
  judged by the caller's x and y and not by the grid's rows, so that describing the same grid by
  other steps never moves a point from one polygon to its neighbor.
- **May a polygon cross or touch itself?** We refuse one that does, since "inside" and "border" then
  have several meanings. So a polygon has no holes.
- **What overflows?** We take it to be an answer that doesn't fit an Int: a count, a row or a column.
  The working in between has no limit. A disk with too many points overflows even if only its border
  is asked for, since finding that border could take days. So does its `count` if the interior and
  the border each fit but their sum doesn't, where a polygon's succeeds.
- **How slow may a disk be?** The spec only promises speed for polygons. A disk on a grid with
  over 45 digits is exact but slow, and with thousands it can take hours. The alternatives are to
  let floats round such numbers too, or to refuse them.
- **How much memory may a set take?** A large polygon's may keep up to about 2.5 GB of runs, to
  answer in under a microsecond. Without them, a question about such a polygon can take 0.3 s.

## Rules that always hold
1. A count is what I'd get by listing the points, or else I'm told of an overflow. It's never
   rounded or wrapped.
2. Under the half-open rule, two polygons that share an edge never both claim a point on it.
3. If I find a point by its position and ask for its position, I get the same one back, and the other
   way around.
4. The runs have each of the shape's points once, in row order, and no other point.
5. Counting a polygon never visits its points or its rows, so a huge one takes only microseconds for
   each edge.

## Other rules
- Rows and columns are the grid's own, so row order goes down the page if `row_step` does.
- A corner may repeat the one before it, the first may be repeated at the end, and a corner may lie
  on a straight stretch. A polygon with no area is refused.
- `edges_meet` names one pair of edges that meet, even if there are more.
- A disk of radius 0 is one point of border, which the half-open rule leaves out.
- `Fraction.parse` takes no exponent or spaces, and at most 5,000 digits unless it's given another
  limit.
