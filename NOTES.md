# Notes

## Open questions about the spec
None.

## Rules that always hold
1. A count is what I'd get by listing the points, or else I'm told of an overflow. It's never
   rounded or wrapped. That goes for what's left of a shape too.
2. Under the half-open rule, two polygons that share an edge never both claim a point on it. That
   goes for parcels too, with or without cut-outs, and for the ends of the edge.
3. If I find a point by its position and ask for its position, I get the same one back, and the other
   way around. That goes for what's left of a shape too.
4. The runs have each of the shape's points once, in row order, and no other point.
5. Counting a polygon never visits its points or its rows, so a huge one takes only microseconds for
   each edge. Nor does counting a polygon that has polygons cut out of it.
6. What's left never has a point that's strictly inside a cut-out or outside the shape, and never
   loses one that's inside the shape and clear of every cut-out.
7. Under the half-open rule, each point of the shape belongs either to what's left or to some
   cut-out, never to both.
8. When points are sorted into parcels, one that's in any parcel's closed part is never left
   unclaimed.
9. A parcel claims every given point of its half-open part, and none outside its closed part.
10. A point that's on a parcel's border, and in no parcel's half-open part, is claimed by exactly one
    parcel.
11. If no two parcels overlap, the shares and the unclaimed points add up to just the points that I
    gave.
12. A listing starts at once on a set that's far larger than memory, and gets past billions of empty
    rows at once.

## Other rules
- The half-open rule keeps left and bottom edges, by the caller's x and y and not by the grid's rows.
  So describing the same grid by other steps never moves a point from one polygon to its neighbor.
- One outline may not cross or touch itself. Holes are given as cut-outs.
- An overflow is an answer that doesn't fit an Int: a count, a row or a column. The working in
  between has no limit. A disk overflows by its interior and border together, whichever part is
  asked for.
- A disk whose radius or grid has very many digits stays exact and slow, and isn't refused.
- A large set may take the memory that the README states.
- Rows and columns are the grid's own, so row order goes down the page if `row_step` does.
- A corner may repeat the one before it, the first may be repeated at the end, and a corner may lie
  on a straight stretch. A polygon with no area is refused.
- `edges_meet` names one pair of edges that meet, even if there are more.
- A disk of radius 0 is one point of border, which the half-open rule leaves out.
- `Fraction.parse` takes no exponent or spaces, and at most 5,000 digits unless it's given another
  limit.
- A circle may not meet another outline even where that's outside the shape or under a cut-out. Two
  circles that are the same meet, and the circle of a disk of radius 0 is its center.
- A cut-out that missed is still kept, so a later cut is refused if its circle meets that outline.
- A shape has cut-outs once it's been given any, even if they all missed it. If a list has such a
  shape, the first one is named, whether or not a circle meets an outline too.
- When what's left is cut again, a refusal's positions are in the combined list: after two cut-outs,
  the first of the next list is cut-out 2.
- If several parcels overflow, the overflow that's reported is that of the first in the list.
