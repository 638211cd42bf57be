# Notes

## Rules that always hold
These go for what's left of a shape as much as for a polygon or a disk.

1. A listing has each of the shape's points once, in row order, and no other point. A count is what
   I'd get by listing them, or else I'm told of an overflow. It's never rounded or wrapped.
2. Under the half-open rule, two polygons that share an edge never both claim a point on it. That
   goes for parcels too, with or without cut-outs, and for the ends of the edge.
3. If I find a point by its position and ask for its position, I get the same one back, and the
   other way around.
4. Size alone never keeps me waiting. Counting a polygon, with or without polygons cut out of it,
   never visits its points or its rows, so a huge one takes only microseconds for each edge. A
   listing starts at once on a set that's far larger than memory, and gets past billions of empty
   rows at once.
5. What's left never has a point that's strictly inside a cut-out or outside the shape, and never
   loses one that's inside the shape and clear of every cut-out. Under the half-open rule, each
   point of the shape belongs either to what's left or to some cut-out, never to both.
6. A parcel claims every given point of its half-open part, and none outside its closed part. A
   point that's on a border, and in no parcel's half-open part, is claimed by exactly one parcel. So
   no point of a parcel is left unclaimed, and if no two parcels overlap, the shares and the
   unclaimed points add up to just the points that I gave.

## Other rules
- The half-open rule goes by the caller's x and y, and not by the grid's rows. So describing the
  same grid by other steps never moves a point from one polygon to its neighbor.
- Rows and columns are the grid's own, so row order goes down the page if `row_step` does.
- A corner may repeat the one before it, the first may be repeated at the end, and a corner may lie
  on a straight stretch. A polygon with no area is refused.
- `edges_meet` names one pair of edges that meet, even if there are more.
- `Fraction.parse` takes no exponent or spaces, and at most 5,000 digits unless it's given another
  limit.
- A circle may not meet another outline even where that's outside the shape or under a cut-out. Two
  circles that are the same meet, and the circle of a disk of radius 0 is its center.
- A shape has cut-outs once it's been given any, even if they all missed it. If a list has such a
  shape, the first one is named, whether or not a circle meets an outline too.
- If several parcels overflow, the overflow that's reported is that of the first in the list.
