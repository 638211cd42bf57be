// Decides when a set's runs are worth writing down in a table, and has them written.

import ../disk/disk { ClosedDisk }
import ../lazy/stair { Stair, count_all }
import ../lazy/sum { Sum }
import ./run_table { RunTable }
import ./tracks { Tracks, tracks_for_disks, tracks_for_stairs }

// A table is only made if it takes no more work than this many crossings for each edge, so the
// time to make a set has a bound that doesn't depend on the shape's size. A row and an exact track
// are each as much work as several crossings.
const work_per_edge = 2_048
const work_per_row = 4
const work_per_exact_track = 64

// The tracks are for an outline of this many edges, and have yet to be given these stairs and
// ponds.
pub fn is_worth_a_table(
  tracks: Tracks,
  edges: Int,
  stairs: [Stair] = [],
  ponds: [ClosedDisk] = [],
) -> Bool {
  spare = work_per_edge * edges - tracks.crossings - work_per_row * tracks.extent.rows
  spare >= 0 and tracks_for_stairs(stairs) + tracks_for_disks(ponds) <= spare / work_per_exact_track
}

// The count has to come from floor sums, so that it checks the tracks.
pub fn checked_table(tracks: Tracks, count: Int) -> RunTable {
  table = RunTable.of(tracks)
  if table.count() != count { panic("the runs add up to the floor sums") }
  table
}

// Returns none if the sum has an island, or is too much work for an outline of this many edges.
pub fn table_of_sum(sum: Sum, edges: Int) -> RunTable? {
  if sum.island is not none { return none }
  var tracks = try Tracks.with_room_for(sum.stairs, sum.ponds)
  if not is_worth_a_table(tracks, edges, sum.stairs, sum.ponds) { return none }
  tracks.replace([], sum.stairs)
  for pond in sum.ponds { tracks.add_disk(pond) }
  checked_table(tracks, count_all(sum.stairs).expect_int() - sum.ponds.sum(pond => pond.count))
}
