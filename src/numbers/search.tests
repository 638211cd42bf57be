test "each search finds where the test turns" (distance: u64, low: Int) {
  first = i128(distance) + 1
  expect gallop(n => n >= first) == first
  expect bisect(low, first * 3 + low, n => n >= first + low) == first + low
  found = Int(distance % 1_000)
  expect last_passing(0, found + 1 + low.floor_mod(1_000), n => n <= found) == found
}

test "interpolation finds the step that a limit is on" (steps: List<u8>, power: u8) {
  var values: List<Int> = [0]
  for at, step in steps {
    values.push(values[at] + (Int(step) % 4).pow(Int(power) % 20))
  }

  end = Sample { at: steps.size, value: values[steps.size] }
  for limit in values.flat_map(value => [value - 1, value]) {
    if not (0 <= limit < end.value) { continue }
    expect interpolate(Sample { at: 0, value: 0 }, end, limit, at => values[Int(at)])
      == values.count(value => value <= limit) - 1
  }
}

test "interpolation copes with every row and the largest count" (jump: Int, limit: Int) {
  if not (0 <= limit < Int.max_value()) { return }
  start = Sample { at: Int.min_value(), value: 0 }
  end = Sample { at: 1 << 63, value: Int.max_value() }
  expect interpolate(start, end, limit, at => if at > jump { Int.max_value() } else { 0 }) == jump
}

test "interpolation takes at most half the samples that bisection would of a smooth count" {
  (rows, wanted) = (1 << 30, each(1..10) * 100_000_007)
  var samples = 0
  found = interpolate(
    Sample { at: 0, value: 0 },
    Sample { at: rows, value: rows * rows },
    wanted * wanted,
    at => {
      samples += 1
      Int(at * at)
    },
  )

  expect found == wanted and samples <= 15
}
