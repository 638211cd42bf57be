// Gives stairs smaller numbers that follow the same columns.
//
// An edge that ends at a crossing has several times the digits of the caller's corners, and each
// question about its rows would pay for them. But over n rows, any path has the columns of one
// whose divisor is less than 2n.

import ../lazy/stair { Stair, Path }
import ../numbers/search { bisect }
import ../numbers/whole { Whole }

// Also drops the pairs of stairs that cancel, as most of a border's do.
internal fn simplified(stairs: [Stair]) -> List<Stair> {
  var kept = List<Stair>()
  for stair in stairs {
    simple = Stair { ..stair, path: simple_path(stair.path, stair.first_row, stair.last_row) }
    if kept.last() == Stair { ..simple, weight: -simple.weight } {
      _ = kept.pop()
    } else {
      kept.push(simple)
    }
  }

  kept
}

// Going i rows up from the first, a path gains floor(i * slope) columns, and one more if the rest
// of i * slope is large enough. A close slope has the same floors, and its rests are in the same
// order. So raising its offset moves the same rows over first, until the sum of the columns is
// right.
fn simple_path(path: Path, first: Int, last: Int) -> Path {
  require first <= last

  (slope, divisor) = close_slope(path.slope, path.divisor, Whole(i128(last) - first + 1))
  lowest = path.column(first).mul(divisor).sub(slope.mul(Whole(first)))
  wanted = path.sum(first, last)
  raise = bisect(-1, divisor.expect_i128() - 1, raise => {
    Path { slope, offset: lowest.add(Whole(raise)), divisor }.sum(first, last).compare(wanted) >= 0
  })

  simple = Path { slope, offset: lowest.add(Whole(raise)), divisor }
  if simple.sum(first, last) != wanted { panic("a simpler path has the same columns") }
  simple
}

// Returns a fraction that's on the same side as top / bottom of each whose denominator is less than
// `rows`. It's the first in the continued fraction whose own denominator isn't, or else the last.
fn close_slope(take top: Whole, take bottom: Whole, rows: Whole) -> (Whole, Whole) {
  require bottom.sign() > 0

  var earlier = (Whole(0), Whole(1)), latest = (Whole(1), Whole(0))
  while bottom.sign() > 0 and latest.1.compare(rows) < 0 {
    decreases bottom.value()

    quotient = top.floor_div(bottom)
    (top, bottom) = (bottom, top.sub(quotient.mul(bottom)))

    // A large quotient is cut short as soon as the denominator is large enough.
    is_large = latest.1.sign() > 0 and earlier.1.add(latest.1.mul(quotient)).compare(rows) > 0
    times = if is_large { rows.sub(earlier.1).ceil_div(latest.1) } else { quotient }
    (earlier, latest) =
      (latest, (earlier.0.add(latest.0.mul(times)), earlier.1.add(latest.1.mul(times))))
  }

  latest
}
