import math { tau }
import random { Rng }
import /tests/model { Spot }
import ./quick_sweep { direction_by_strips }
import ./sweep { turn_at }

fn polygon_of(corners: [(Int, Int)]) -> Polygon { Polygon(corners.map(((x, y)) => Point(x, y))) }

test "a repeated corner counts once, and either direction will do" {
  square = polygon_of([(0, 0), (0, 1), (0, 1), (1, 1), (1, 0), (0, 0)])
  expect square.corners.size() == 4
  expect turn_at(List.filled_by(4, at => square.corners.vertex(at)), each(0..4)) == 1
}

test "a polygon needs three corners" {
  expect polygon_of([]) fails :too_few_corners
  expect polygon_of([(0, 0), (1, 1), (1, 1), (0, 0)]) fails :too_few_corners
}

test "edges that meet are named by the caller's positions" {
  expect polygon_of([(0, 0), (0, 0), (2, 2), (2, 0), (0, 2)]) fails :edges_meet(1, 3)
  expect polygon_of([(0, 0), (1, 1), (2, 2)]) fails :edges_meet(0, 2)
}

// The outline grows by one corner at a time, and keeps those that leave it simple. So each refusal
// is a near miss, and on so small a board many are exact touches.
test "the sweep refuses just what testing each pair of edges does" (seed: Int) {
  var rng = random.new(seed), kept: List<Spot> = [Spot { x: 0, y: 1 }, Spot { x: 2, y: 2 }]
  board = 3 + rng.below(6)
  for _ in 0..40 {
    var spots = copy kept
    spot = Spot { x: rng.below(board), y: rng.below(board) }
    at = rng.below(spots.size + 1)
    spots.insert(at, spot)
    if spots[(at + 1) % spots.size] == spot or spots[(at - 1).floor_mod(spots.size)] == spot {
      continue
    }

    expect_same_as_sweep(spots.map(corner => Point(Int(corner.x), Int(corner.y))))
    _ = polygon_of(spots.map(corner => (Int(corner.x), Int(corner.y)))) catch e {
      expect e is :edges_meet(first, second)
        and first < second
        and model.edges_meet(spots, first, second)
      continue
    }

    expect model.is_simple(spots)
    kept = spots
  }
}

// Makes a star, and then moves one corner onto the middle of some edge, or a hair from it. The
// units are billionths, or else thirds, which have to be rounded.
fn nearly_touching(edit rng: Rng, size: Int) -> List<Point> {
  radius = F64(1 << rng.between(8, 58))
  (far, turn) = (rng.below(1 << rng.below(60)), if rng.chance(0.5) { tau } else { -tau })
  var corners = List.filled_by(size, at => {
    (angle, reach) = (turn * F64(at) / F64(size), radius * (0.3 + 0.7 * rng.float()))
    (2 * Int(reach * angle.cos()) + far, 2 * Int(reach * angle.sin()) - far)
  })

  at = rng.below(size)
  (start, end) = (corners[at], corners[(at + 1) % size])
  hair = rng.between(-1, 1) * (1 << rng.below(1 + rng.below(40)))
  if rng.chance(0.8) {
    moved = (at + size + one_of(edit rng, [-2, -1, 2, 3, size / 2])) % size
    corners[moved] = ((start.0 + end.0) / 2 + hair, (start.1 + end.1) / 2)
  }

  unit = if rng.chance(0.7) { 1_000_000_000 } else { 3 * 10.pow(rng.below(12)) }
  corners.map(((x, y)) => Point(x, y, unit))
}

fn one_of(edit rng: Rng, choices: [Int]) -> Int { choices[rng.below(choices.size)] }

fn expect_same_as_sweep(points: [Point]) {
  if Spots.exact(points) is some(spots) {
    expected: Direction? = plain_direction(points) catch _ { none }
    for strips in [1, 2, 5] { expect direction_by_strips(spots.ring(), strips) == expected }
  }

  direction = plain_direction(points) catch refusal {
    _ = Polygon(points) catch e {
      expect e == refusal
      return
    }

    panic("a polygon that the sweep refuses was accepted")
  }

  polygon = Polygon(points)
  var vertices = distinct_corners(points).map(at => points[at].vertex())
  if direction is :clockwise { vertices[1..].reverse() }
  expect List.filled_by(polygon.corners.size(), at => polygon.corners.vertex(at)) == vertices
}

test "the quick checks accept just what the plain sweep does" (seed: Int) {
  var rng = random.new(seed)
  for _ in 0..5 {
    size = 3 + rng.below(1 << rng.below(9))
    expect_same_as_sweep(nearly_touching(edit rng, size))
  }
}

// Pairs of edges are tried up to 128 corners, and the sweep takes two strips from 8,192.
test "the quick checks agree with the plain sweep on both sides of each limit on corners" {
  var rng = random.new(3)
  for size in [15, 16, 17, 31, 32, 33, 126, 127, 128, 129, 130, 8_191, 8_192] {
    for _ in 0..if size < 1_000 { 8 } else { 2 } {
      expect_same_as_sweep(nearly_touching(edit rng, size))
    }
  }
}

// The plain sweep keeps its edges in lists of up to 1,024, so some neighbors are in different ones.
test "a touch is found between any two of over a thousand level edges" {
  teeth = 520
  var comb = [Spot { x: 4 * teeth, y: -1 }, Spot { x: 0, y: -1 }].list()
  for tooth in 0..teeth {
    comb.extend([Spot { x: 4 * tooth, y: 4 }, Spot { x: 4 * tooth + 2, y: 0 }])
  }

  expect polygon_of(comb.map(spot => (Int(spot.x), Int(spot.y)))).corners.size() == comb.size

  // One tooth's tip is moved to the middle of the next one's side.
  bent = each(0..teeth - 1)
  comb[2 + 2 * bent] = Spot { x: 4 * bent + 3, y: 2 }
  _ = polygon_of(comb.map(spot => (Int(spot.x), Int(spot.y)))) catch e {
    expect e is :edges_meet(first, second) and model.edges_meet(comb, first, second)
    return
  }

  panic("a comb whose teeth touch was accepted")
}
