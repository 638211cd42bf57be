test "each search finds where the test turns" (distance: u64, low: Int) {
  first = i128(distance) + 1
  expect gallop(n => n >= first) == first
  expect bisect(low, first * 3 + low, n => n >= first + low) == first + low
  found = Int(distance % 1_000)
  expect last_passing(0, found + 1 + low.floor_mod(1_000), n => n <= found) == found
}
