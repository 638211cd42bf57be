test "both searches find where the test turns true" (distance: u64, low: Int) {
  first = i128(distance) + 1
  expect gallop(n => n >= first) == first
  expect bisect(low, first * 3 + low, n => n >= first + low) == first + low
}
