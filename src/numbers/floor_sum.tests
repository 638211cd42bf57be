test "a floor sum is the sum of its terms" (count: u8, slope: Int, offset: Int, divisor: Int) {
  positive = i128(divisor).abs() + 1
  var total: i128 = 0
  for i in 0..Int(count) { total += (i128(slope) * i + offset).floor_div(positive) }
  expect floor_sum(Whole(count), Whole(slope), Whole(offset), Whole(positive)) == Whole(total)
}

// If p and q have no common factor, the diagonal of a p by q box halves the points inside it.
test "a floor sum with 10^36 terms is exact" {
  p = Whole(i128(1_000_000_000_000_000_000) * 1_000_000_000_000_000_000)
  q = p.mul(Whole(618_033_988_749_894_848)).add(Whole(7_777_777_777_777_777_777))
  expect p.gcd(q) == Whole(1)
  expect floor_sum(p, q, Whole(0), p).mul(Whole(2)) == p.sub(Whole(1)).mul(q.sub(Whole(1)))
}

test "a floor sum doesn't overflow on either side of the limits of machine integers" {
  (count, divisor) = (each((1 << 31) - 1, 1 << 31), each(1, (1 << 31) - 1, 1 << 31))
  (slope, offset) = (each(1 - (1 << 31), (1 << 31) - 2), each(1 - (1 << 62), (1 << 62) - 1))

  // Scaling the line up changes no term, but takes the sum through the arithmetic of any size.
  (a, b, d) = (Whole(i128(slope) << 64), Whole(i128(offset) << 64), Whole(i128(divisor) << 64))
  expect floor_sum(Whole(count), Whole(slope), Whole(offset), Whole(divisor))
    == floor_sum(Whole(count), a, b, d)
}
