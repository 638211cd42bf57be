// What stairs and disks have in common. Each is a layer, which lies over some rows and adds a
// weight to points there. A set is a sum of layers, in which a point's total is 1 if it's in the
// set and 0 if it isn't.
//
// Counts and runs are both read from the same layers, which is what keeps them in agreement.

import ../grid { GridPoint }
import ../numbers/whole { Whole }
import ../run { Step }

pub trait Layer: Owned {
  first_row(self) -> Int
  last_row(self) -> Int

  // Returns the layer's share of the set's count, from one of its own rows on.
  count_from(self, row: Int) -> Whole
    require @first_row() <= row <= @last_row()

  // Adds a step wherever the weight changes along a row.
  add_steps(self, edit steps: List<Step>, row: Int)

  // What the layer adds to one point.
  spec weight_at(self, point: GridPoint) -> Int

  // The layer's share of the points in the rows before this one.
  spec share_before(self, row: Int) -> Int

  // The layer is counted without floats. Nothing is proved of its share unless it is.
  spec is_exact(self) -> Bool
}

// A scan's next row if it has none. It's past any row that an Int can name, so `min` passes it
// over.
pub const no_more_rows: i128 = 1 << 63

// The unit of a listing's work. One look finds where a layer is in one row, which is a column for a
// stair and a chord for a disk. Those take about as long as each other, so their looks are added
// up. That's rough, but it only decides when to search for the next point, and never what's found.
pub type Looks = Int

pub spec fn Layer.is_through(self, row: Int) -> Bool { @first_row() <= row <= @last_row() }

internal spec fn Layer.share(self) -> Int { @share_before(@last_row() + 1) }

pub spec fn Layer.share_in(self, row: Int) -> Int { @share_before(row + 1) - @share_before(row) }

// The share of the rows from this one on, if the layer goes through it.
pub spec fn Layer.share_from(self, row: Int) -> Int {
  if @is_through(row) { @share() - @share_before(row) } else { 0 }
}

internal spec fn are_exact<T: Layer>(layers: [T]) -> Bool {
  every layer in layers { layer.is_exact() }
}

pub spec fn weight_of<T: Layer>(layers: [T], point: GridPoint) -> Int {
  layers.sum(layer => layer.weight_at(point))
}

internal spec fn total_of<T: Layer>(layers: [T]) -> Int { layers.sum(layer => layer.share()) }

internal spec fn total_in<T: Layer>(layers: [T], row: Int) -> Int {
  layers.sum(layer => layer.share_in(row))
}

internal spec fn total_before<T: Layer>(layers: [T], row: Int) -> Int {
  layers.sum(layer => layer.share_before(row))
}

internal spec fn total_from<T: Layer>(layers: [T], row: Int) -> Int {
  layers.sum(layer => layer.share_from(row))
}

// The first few layers are those that start in the row or before it.
internal proof fn started_layers_give_the_total<T: Layer>(layers: [T], started: Int, row: Int) {
  require 0 <= started <= layers.size
  require every at, layer in layers { (layer.first_row() <= row) == (at < started) }
  claim if are_exact(layers) {
    total_before(layers, row) == total_of(layers[..started]) - total_from(layers, row)
  }

  if are_exact(layers) {
    prove total_before(layers[started..], row) == 0 and total_from(layers[started..], row) == 0
  }
}

internal proof fn totals_add_up<T: Layer>(layers: [T], row: Int) {
  claim total_before(layers, row + 1) == total_before(layers, row) + total_in(layers, row)
  claim total_before(layers, Int.min_value()) == 0
  claim if are_exact(layers) {
    total_before(layers, Int.max_value() + 1) == total_of(layers)
  }
}
