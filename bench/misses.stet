// Gives each of 1,000 parcels its estate's whole list of cut-outs, nearly all of which miss. It
// fails if an answer is wrong, or if cut-outs that miss cost nearly as much as those that hit.

import gridpoints { Counts, Fraction, Grid, Point, Shape }
import math { tau }
import ./common { exact, passes_in }

// An estate has 25 lines of 40 plots, each 100 m square and with cut-outs of its own.
const across = 40
const plots = 1_000

const least_speedup = 5

// Those from floats are turned, and millimetres on the map are too large to keep in billionths.
type Digits = metres | floats_on_the_map | millimetres_on_the_map

fn Digits.point(self, east: Int, north: Int) -> Point {
  match self {
    :metres => Point(east, north)
    :floats_on_the_map => Point {
      x: exact(500_000.0 + 0.8 * F64(east) - 0.6 * F64(north)),
      y: exact(5_400_000.0 + 0.6 * F64(east) + 0.8 * F64(north)),
    }
    :millimetres_on_the_map => Point(1_000 * (500_000 + east), 1_000 * (5_400_000 + north))
  }
}

fn Digits.length(self, metres: Int) -> Fraction {
  Fraction(if self is :millimetres_on_the_map { 1_000 * metres } else { metres })
}

// A strip is a line of plots from south to north. Once it's turned, the upright box around it has
// many of its neighbors' cut-outs.
type Parcel = box | disk | strip

type CutOuts = yards | ponds | yards_in_ponds

data Estate { digits: Digits, parcel: Parcel, cut_outs: CutOuts }

fn middle_of(plot: Int) -> (Int, Int) { (100 * (plot % across) + 50, 100 * (plot / across) + 50) }

fn Estate.box(self, first_plot: Int, last_plot: Int) -> Shape {
  ((left, bottom), (right, top)) = (middle_of(first_plot), middle_of(last_plot))
  Shape.polygon([
    @digits.point(left - 50, bottom - 50),
    @digits.point(right + 50, bottom - 50),
    @digits.point(right + 50, top + 50),
    @digits.point(left - 50, top + 50),
  ])
}

fn Estate.disk(self, plot: Int, radius: Int) -> Shape {
  (east, north) = middle_of(plot)
  Shape.disk(@digits.point(east, north), @digits.length(radius))
}

fn Estate.yard(self, plot: Int) -> Shape {
  (east, north) = middle_of(plot)
  Shape.polygon(List.filled_by(20, corner => {
    angle = tau * F64(corner) / 20.0
    (x, y) = ((30.0 * angle.cos()).round(), (30.0 * angle.sin()).round())
    @digits.point(east + Int(x), north + Int(y))
  }))
}

fn Estate.cut_outs_of(self, plot: Int) -> List<Shape> {
  match @cut_outs {
    :yards => [@yard(plot)]
    :ponds => [@disk(plot, 30)]
    :yards_in_ponds => [@yard(plot), @disk(plot, 35)]
  }
}

// Also returns the parcel's own cut-outs.
fn Estate.parcel_at(self, plot: Int) -> (Shape, List<Shape>) {
  match @parcel {
    :box => (@box(plot, plot), @cut_outs_of(plot))
    :disk => (@disk(plot, 50), @cut_outs_of(plot))
    :strip => {
      line = List.filled_by(plots / across, at => plot % across + across * at)
      (@box(line[0], line[line.size - 1]), line.flat_map(each => @cut_outs_of(each)))
    }
  }
}

fn Estate.is_quick_enough(self) -> Bool {
  all = List.filled_by(plots, plot => @cut_outs_of(plot)).flat_map(own => own)
  start = Clock.monotonic()
  _ = @box(0, plots - 1).without(all)
  hitting = Clock.monotonic() - start

  grid = Grid.square(@digits.length(1))
  var missing = 0s
  for plot in 0..plots {
    (parcel, own) = @parcel_at(plot)
    begun = Clock.monotonic()
    left = parcel.without(all)
    missing += Clock.monotonic() - begun

    counts = left.count(grid)
    if counts != parcel.without(own).count(grid) { panic("a parcel loses just its own cut-outs") }
    if self == plain_estate and counts != (Counts { interior: 6_972, border: 440 }) {
      panic("a box loses its yard's points")
    }
  }

  Console.print("{self}: cut in {missing}, where one parcel with them all takes {hitting}")
  missing * least_speedup <= hitting * plots
}

const plain_estate = Estate { digits: :metres, parcel: :box, cut_outs: :yards }

fn main() -> u8 {
  for digits in Digits.all {
    for parcel in Parcel.all {
      for cut_outs in CutOuts.all {
        estate = Estate { digits, parcel, cut_outs }
        if not passes_in(tries: 3, () => estate.is_quick_enough()) { return 1 }
      }
    }
  }

  0
}
