// Finds the layers that go through a row, so that a question about one row of a set with many edges
// or ponds doesn't look at them all.

import ../grid { GridPoint }
import ../numbers/whole { Whole }
import ../run { Step, moment_of, weight_at }
import ./layer {
  Layer, are_exact, started_layers_give_the_total, total_before, total_from, total_in, total_of,
  weight_of,
}

// An index to a list of layers, which each of its methods has to be given. They're in order of
// their first rows, and are read as a balanced tree, in which the middle layer of a range stands
// for that range.
internal type RowIndex {
  // For each layer, the last row of any layer in the range that it stands for.
  reaches: List<Int>,
  // For each layer, the count that it and those before it add up to.
  totals: List<Whole>,
} where reaches.size == totals.size

// Puts the layers in order.
internal fn RowIndex.new<T: Layer>(edit layers: List<T>) -> RowIndex {
  claim is_permutation(layers, old layers) and result.is_of(layers)

  layers.sort_by_int(layer => layer.first_row())
  var reaches = List.filled(layers.size, 0), totals = List<Whole>(), total = Whole(0)
  _ = fill_reaches(layers, edit reaches)
  for at, layer in layers {
    invariant totals.size == at
    invariant if are_exact(layers) {
      total.value() == total_of(layers[..at])
        and every done in 0..at { totals[done].value() == total_of(layers[..done + 1]) }
    }

    total = total.add(layer.count_from(layer.first_row()))
    totals.push(total)
  }

  RowIndex { reaches, totals }
}

fn fill_reaches<T: Layer>(layers: [T], edit reaches: [Int]) -> Int {
  require reaches.size == layers.size
  decreases layers.size
  claim are_reaches_of(reaches, layers) and every layer in layers { layer.last_row() <= result }

  if layers.is_empty() { return Int.min_value() }
  middle = layers.size / 2
  left = fill_reaches(layers[..middle], edit reaches[..middle])
  right = fill_reaches(layers[middle + 1..], edit reaches[middle + 1..])
  reaches[middle] = max(layers[middle].last_row(), max(left, right))
  reaches[middle]
}

// Takes off the count that the layers through a row give to it and the rows after it.
fn take_off_from<T: Layer>(layers: [T], reaches: [Int], row: Int, edit count: Whole) {
  require reaches.size == layers.size
  proved require are_in_order(layers), are_reaches_of(reaches, layers)
  decreases layers.size
  claim if are_exact(layers) {
    count.value() == (old count).value() - total_from(layers, row)
  }

  middle = layers.size / 2
  if layers.is_empty() or reaches[middle] < row { return }
  take_off_from(layers[..middle], reaches[..middle], row, edit count)
  layer = layers[middle]
  if layer.first_row() > row { return }
  if layer.last_row() >= row { count = count.sub(layer.count_from(row)) }
  take_off_from(layers[middle + 1..], reaches[middle + 1..], row, edit count)
}

fn add_steps<T: Layer>(layers: [T], reaches: [Int], row: Int, edit steps: List<Step>) {
  require reaches.size == layers.size
  proved require are_in_order(layers), are_reaches_of(reaches, layers)
  decreases layers.size
  claim if are_exact(layers) {
    moment_of(steps) == moment_of(old steps) + total_in(layers, row)
  }

  claim every column: Int {
    weight_at(steps, column)
      == weight_at(old steps, column) + weight_of(layers, GridPoint { column, row })
  }

  middle = layers.size / 2
  if layers.is_empty() or reaches[middle] < row { return }
  prove identical(layers, layers[..middle] + [layers[middle]] + layers[middle + 1..])
  add_steps(layers[..middle], reaches[..middle], row, edit steps)
  if layers[middle].first_row() > row { return }
  layers[middle].add_steps(edit steps, row)
  add_steps(layers[middle + 1..], reaches[middle + 1..], row, edit steps)
}

// Adds the layers' share of the whole count.
internal fn RowIndex.add_count<T: Layer>(self, layers: [T], edit count: Whole) {
  proved require @is_of(layers)
  claim if are_exact(layers) { count.value() == (old count).value() + total_of(layers) }

  if not layers.is_empty() { count = count.add(@totals[layers.size - 1]) }
}

// Adds their share of the count in the rows that come before this one.
internal fn RowIndex.add_count_before<T: Layer>(self, layers: [T], edit count: Whole, row: Int) {
  proved require @is_of(layers)
  claim if are_exact(layers) {
    count.value() == (old count).value() + total_before(layers, row)
  }

  started = layers.partition_point(layer => layer.first_row() <= row)
  proof started_layers_give_the_total(layers, started, row)
  if started == 0 { return }
  count = count.add(@totals[started - 1])
  take_off_from(layers, @reaches, row, edit count)
}

// Returns the first and last rows that have a layer.
internal fn RowIndex.rows<T: Layer>(self, layers: [T]) -> (Int, Int)? {
  proved require @is_of(layers)
  claim if result is some((first, last)) {
    every layer in layers { first <= layer.first_row() and layer.last_row() <= last }
  }

  ((try layers.first()).first_row(), @reaches[layers.size / 2])
}

// Adds the steps of each layer that goes through a row.
internal fn RowIndex.add_steps<T: Layer>(self, layers: [T], edit steps: List<Step>, row: Int) {
  proved require @is_of(layers)
  claim if are_exact(layers) {
    moment_of(steps) == moment_of(old steps) + total_in(layers, row)
  }

  claim every column: Int {
    weight_at(steps, column)
      == weight_at(old steps, column) + weight_of(layers, GridPoint { column, row })
  }

  if not layers.is_empty() { add_steps(layers, @reaches, row, edit steps) }
}

internal spec fn RowIndex.is_of<T: Layer>(self, layers: [T]) -> Bool {
  @reaches.size == layers.size
    and are_in_order(layers)
    and are_reaches_of(@reaches, layers)
    and if are_exact(layers) {
      every at in 0..layers.size { @totals[at].value() == total_of(layers[..at + 1]) }
    }
}

internal spec fn are_in_order<T: Layer>(layers: [T]) -> Bool {
  every later in 0..layers.size {
    every earlier in 0..later { layers[earlier].first_row() <= layers[later].first_row() }
  }
}

spec fn are_reaches_of<T: Layer>(reaches: [Int], layers: [T]) -> Bool {
  decreases layers.size

  if reaches.size != layers.size { return false }
  middle = layers.size / 2
  layers.is_empty()
    or ((every layer in layers { layer.last_row() <= reaches[middle] })
      and are_reaches_of(reaches[..middle], layers[..middle])
      and are_reaches_of(reaches[middle + 1..], layers[middle + 1..]))
}
