// Times the check of combs whose edges are all level with each other, which is the worst case for
// a sweep. It fails if one takes far longer than the exact check of a comb that lies on its side.

import gridpoints { Point, Shape }
import ./common { passes_in }

const teeth = 1 << 19
const most_slowdown = 20

// The order in which a sweep comes to the teeth, and so where it adds and drops their edges.
type Order = from_left | from_right | from_both_ends

// Whole numbers are tried by the quick sweep first, and thirds go straight to the exact one.
data Comb { order: Order, denominator: Int = 1, is_crossed: Bool = false }

fn Comb.corners(self) -> List<Point> {
  var corners: List<Point> = [Point(4 * teeth, -1, @denominator), Point(0, -1, @denominator)]
  for tooth in 0..teeth {
    rank = match @order {
      :from_left => 0
      :from_right => teeth - tooth
      :from_both_ends => min(tooth, teeth - tooth)
    }

    corners.push(Point(4 * tooth, 2 * teeth + rank, @denominator))
    corners.push(Point(4 * tooth + 2, rank, @denominator))
  }

  // The last tooth leans over the ones before it.
  if @is_crossed {
    corners[corners.size - 2] = Point(4 * teeth - 13, 2 * teeth, @denominator)
  }

  corners
}

fn time_to_check(corners: [Point], is_crossed: Bool) -> Duration {
  start = Clock.monotonic()
  shape: Shape? = Shape.polygon(corners) catch _ { none }
  if (shape is none) != is_crossed { panic("a comb is refused just if its teeth cross") }
  Clock.monotonic() - start
}

fn Comb.is_quick_enough(self) -> Bool {
  plain = Comb { order: :from_left, denominator: 3 }
  lying = time_to_check(plain.corners().map(corner => Point { x: corner.y, y: corner.x }), false)
  upright = time_to_check(@corners(), @is_crossed)
  Console.print("{self}: {upright} upright, against {lying}")
  upright <= lying * most_slowdown
}

fn main() -> u8 {
  combs = [
    Comb { order: :from_left },
    Comb { order: :from_both_ends },
    Comb { order: :from_right, denominator: 3 },
    Comb { order: :from_left, is_crossed: true },
  ]

  if combs.all(comb => passes_in(tries: 2, () => comb.is_quick_enough())) { 0 } else { 1 }
}
