// How failures print. Those of a cut are in cut_outs.tests.

import gridpoints { Fraction, Grid }
import ./shapes { box, disk, polygon }

fn message_of<E: Shown>(call: fn() fails E) -> Text {
  call() catch failure { return "{failure}" }
  "it didn't fail"
}

test "a polygon that's refused says what's wrong with its corners" {
  expect message_of(() => { _ = polygon([(0, 0), (1, 1)]) })
    == "a polygon needs three different corners"
  expect message_of(() => { _ = polygon([(0, 0), (2, 2), (2, 0), (0, 2)]) })
    == "the edges from corners 0 and 2 cross or touch"
}

test "a disk or a grid that's refused says why" {
  expect message_of(() => { _ = disk(0, 0, -1) }) == "a disk's radius can't be negative"
  expect message_of(() => { _ = Grid.square(Fraction(0)) })
    == "a grid's steps can't be zero or parallel"
}

test "an overflow says whether it's of the count, or of a row or a column" {
  (large, far) = (box(0, 0, 10.pow(10), 10.pow(10)), disk(Int.max_value(), 0, 1))
  expect message_of(() => { _ = large.count(Grid.integers()) })
    == "the number of points doesn't fit in 64 bits"
  expect message_of(() => { _ = far.count(Grid.integers()) })
    == "the shape reaches a row or a column that doesn't fit in 64 bits"
}
