// Gives each of an estate's 1,000 parcels the whole list of its cut-outs, nearly all of which miss.
// It fails if an answer is wrong, or if one estate takes too long.

import gridpoints { Counts, Grid, Point, Shape }
import math { tau }

const most_time = 4s

// Returns the south-west corner of a plot, which is 100 by 100.
fn plot(at: Int) -> (Int, Int) { (100 * (at % 40), 100 * (at / 40)) }

fn parcel(at: Int) -> Shape {
  (x, y) = plot(at)
  Shape.polygon([Point(x, y), Point(x + 100, y), Point(x + 100, y + 100), Point(x, y + 100)])
}

fn yard(at: Int) -> Shape {
  (x, y) = plot(at)
  Shape.polygon(List.filled_by(20, corner => {
    angle = tau * F64(corner) / 20.0
    Point(x + 50 + Int((30.0 * angle.cos()).round()), y + 50 + Int((30.0 * angle.sin()).round()))
  }))
}

fn is_quick_enough() -> Bool {
  (parcels, yards) = (List.filled_by(1_000, parcel), List.filled_by(1_000, yard))
  start = Clock.monotonic()
  left = parcels.map(each => each.without(yards))
  time = Clock.monotonic() - start
  Console.print("cut in {time}")
  if left.any(each => each.count(Grid.integers()) != Counts { interior: 6_972, border: 440 }) {
    panic("each parcel loses just its own yard")
  }

  time <= most_time
}

fn main() -> u8 {
  // A second try allows for a machine that got busy partway through the first.
  if is_quick_enough() or is_quick_enough() { 0 } else { 1 }
}
