// One part of a shape on a grid, as the layers that add up to it. Every set is made from one of
// these, but for a polygon's table.

import ../disk/disk { ClosedDisk, Disk, Role, exact_disk_has_its_weight }
import ../grid { Grid, GridPoint }
import ../numbers/whole { big_gcd_is_right }
import ../terms { Overflow, Part }
import ./layer { are_exact, total_before, total_of, weight_of }
import ./stair { Stair }

// The stairs, plus the island, less the ponds. If there's an island, all the rest is inside it.
pub data Sum { stairs: List<Stair> = [], island: ClosedDisk? = none, ponds: List<ClosedDisk> = [] }
  where (island?.role else :island) is :island

// Adds the shape's own disk, or takes out a pond, as this part of the shape needs.
pub fn Sum.add_disk(edit self, disk: Disk, role: Role, grid: Grid, part: Part) fails Overflow {
  spec is_exact_island =
    role is :island and old @island is none and big_gcd_is_right() and disk.is_exact_on(grid)
  claim if succeeds and is_exact_island {
    @is_exact() == (old self).is_exact() and every point: GridPoint {
      @weight_at(point) == (old self).weight_at(point) + Int(disk.has(grid, part, point))
    }
  }

  closed = ClosedDisk.of(disk, grid, role) else return
  prove every point: GridPoint {
    if is_exact_island {
      closed.weight_at(point) == Int(closed.circle.has(:closed, point))
    }
  } by {
    exact_disk_has_its_weight(closed, point)
  }

  @stairs.append(
    if role is :island { closed.border_stairs(part) } else { closed.bank_stairs(part) }
  )

  // A border has only the points of the circle, and those are all in the stairs.
  if part is :border { return }
  if role is :island { @island = closed } else { @ponds.push(closed) }
}

pub spec fn Sum.weight_at(self, point: GridPoint) -> Int {
  weight_of(@stairs, point) + @weight_of_disks(point)
}

internal spec fn Sum.weight_of_disks(self, point: GridPoint) -> Int {
  weight_of(@ponds, point) + if @island is some(island) { island.weight_at(point) } else { 0 }
}

// Most disks are counted in floats, and then nothing is proved of the sum's counts.
pub spec fn Sum.is_exact(self) -> Bool {
  are_exact(@ponds) and if @island is some(island) { island.is_exact() }
}

pub spec fn Sum.points_before(self, row: Int) -> Int {
  total_before(@stairs, row)
    + total_before(@ponds, row)
    + if @island is some(island) { island.share_before(row) } else { 0 }
}

pub spec fn Sum.count(self) -> Int {
  total_of(@stairs) + total_of(@ponds) + (@island?.count else 0)
}
