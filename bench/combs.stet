// Times the check of a comb whose edges are all level with each other, which is the worst case for
// a sweep. It fails if that takes far longer than the exact check of a comb that lies on its side.

import gridpoints { Point, Shape }

const teeth = 1 << 19
const most_slowdown = 20

fn comb(denominator: Int) -> List<Point> {
  var corners: List<Point> = [Point(4 * teeth, -1, denominator), Point(0, -1, denominator)]
  for tooth in 0..teeth {
    corners.push(Point(4 * tooth, 2 * teeth, denominator))
    corners.push(Point(4 * tooth + 2, 0, denominator))
  }

  corners
}

fn time_to_check(corners: [Point]) -> Duration {
  start = Clock.monotonic()
  _ = Shape.polygon(corners) catch e { panic("{e}") }
  Clock.monotonic() - start
}

fn is_quick_enough() -> Bool {
  lying = time_to_check(comb(3).map(corner => Point { x: corner.y, y: corner.x }))
  upright = time_to_check(comb(1))
  Console.print("{upright} upright, against {lying}")
  upright <= lying * most_slowdown
}

// A second try allows for a machine that got busy partway through the first.
fn main() -> u8 {
  if is_quick_enough() or is_quick_enough() { 0 } else { 1 }
}
