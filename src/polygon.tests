import random
import /tests/model { Spot }

fn polygon_of(corners: [(Int, Int)]) -> Polygon { Polygon(corners.map(((x, y)) => Point(x, y))) }

test "a repeated corner counts once, and either direction will do" {
  square = polygon_of([(0, 0), (0, 1), (0, 1), (1, 1), (1, 0), (0, 0)])
  expect square.corners.size == 4
  expect turn_at(square.corners, each(0..4)) == 1
}

test "a polygon needs three corners" {
  expect polygon_of([]) fails :too_few_corners
  expect polygon_of([(0, 0), (1, 1), (1, 1), (0, 0)]) fails :too_few_corners
}

test "edges that meet are named by the caller's positions" {
  expect polygon_of([(0, 0), (0, 0), (2, 2), (2, 0), (0, 2)]) fails :edges_meet(1, 3)
  expect polygon_of([(0, 0), (1, 1), (2, 2)]) fails :edges_meet(0, 2)
}

// The outline grows by one corner at a time, and keeps those that leave it simple. So each refusal
// is a near miss, and on so small a board many are exact touches.
test "the sweep refuses just what testing each pair of edges does" (seed: Int) {
  var rng = random.new(seed), kept: List<Spot> = [Spot { x: 0, y: 1 }, Spot { x: 2, y: 2 }]
  board = 3 + rng.below(6)
  for _ in 0..40 {
    var spots = copy kept
    spot = Spot { x: rng.below(board), y: rng.below(board) }
    at = rng.below(spots.size + 1)
    spots.insert(at, spot)
    if spots[(at + 1) % spots.size] == spot or spots[(at - 1).floor_mod(spots.size)] == spot {
      continue
    }

    _ = polygon_of(spots.map(corner => (Int(corner.x), Int(corner.y)))) catch e {
      expect e is :edges_meet(first, second)
        and first < second
        and model.edges_meet(spots, first, second)
      continue
    }

    expect model.is_simple(spots)
    kept = spots
  }
}
