// Counts the grid points under a sloping line without visiting them.

import ./divisors { are_coprime, terms_are_a_multiple }
import ./whole { Whole }

// The sum that `floor_sum` stands for, with one term added at a time.
pub spec fn plain_sum(count: Int, slope: Int, offset: Int, divisor: Int) -> Int {
  decreases count

  if count <= 0 or divisor <= 0 { return 0 }
  plain_sum(count - 1, slope, offset, divisor) + (slope * (count - 1) + offset).floor_div(divisor)
}

// Adds up (slope * i + offset) / divisor, rounded down, for each i in 0..count. The slope and the
// divisor shrink as in Euclid's algorithm, so the time depends only on how many digits they have.
pub fn floor_sum(
  take count: Whole,
  take slope: Whole,
  take offset: Whole,
  take divisor: Whole,
) -> Whole {
  proved require count.value() >= 0, divisor.value() > 0
  claim result.value() == plain_sum(
    (old count).value(),
    (old slope).value(),
    (old offset).value(),
    (old divisor).value(),
  )

  spec wanted = plain_sum(count.value(), slope.value(), offset.value(), divisor.value())
  var total = Whole(0)
  loop {
    invariant total.value()
        + plain_sum(count.value(), slope.value(), offset.value(), divisor.value())
      == wanted
    decreases divisor.value()

    if within(count, 1 << 31) is some(terms)
        and within(slope, 1 << 31) is some(step)
        and within(offset, 1 << 62) is some(start)
        and within(divisor, 1 << 31) is some(unit) {
      return total.add(Whole(short_floor_sum(terms, step, start, unit)))
    }

    // The whole parts of the slope and the offset make a staircase, whose area has a formula.
    rise = slope.floor_div(divisor)
    base = offset.floor_div(divisor)
    slope = slope.sub(rise.mul(divisor))
    offset = offset.sub(base.mul(divisor))
    total = total.add(rise.mul(sum_below(count))).add(base.mul(count))
    proof staircase_comes_off(
      count.value(),
      slope.value(),
      offset.value(),
      divisor.value(),
      rise.value(),
      base.value(),
    )

    // What's left is under a shallow line. Seen from the side, the same points are under a steep
    // one, which has whole parts again.
    top = slope.mul(count).add(offset)
    proof same_from_the_side(count.value(), slope.value(), offset.value(), divisor.value())
    if top.compare(divisor) < 0 { return total }
    count = top.floor_div(divisor)
    offset = top.sub(count.mul(divisor))
    swap(edit slope, edit divisor)
  }
}

inline fn within(n: Whole, limit: Int) -> Int? {
  claim if result is some(short) { short == n.value() }

  if n is :small(small) and -i128(limit) < small < limit { Int(small) } else { none }
}

// The same steps in machine integers. The count times the divisor has to be less than 2^62, and so
// do the count's square, the slope and the offset, in either direction.
pub fn short_floor_sum(
  take count: Int,
  take slope: Int,
  take offset: Int,
  take divisor: Int,
) -> i128 {
  require count >= 0, divisor > 0
  claim result == plain_sum(old count, old slope, old offset, old divisor)

  spec wanted = plain_sum(count, slope, offset, divisor)
  var total: i128 = 0
  loop {
    invariant count >= 0 and divisor > 0
    invariant total + plain_sum(count, slope, offset, divisor) == wanted
    decreases divisor

    (rise, base) = (slope.floor_div(divisor), offset.floor_div(divisor))
    (slope, offset) = (slope - rise * divisor, offset - base * divisor)
    total += i128(rise) * (count * (count - 1)).floor_div(2) + i128(base) * count
    proof staircase_comes_off(count, slope, offset, divisor, rise, base)

    top = slope * count + offset
    proof same_from_the_side(count, slope, offset, divisor)
    if top < divisor { return total }
    (count, offset) = (top / divisor, top % divisor)
    swap(edit slope, edit divisor)
  }
}

// Adds up the numbers in 0..n.
pub fn sum_below(n: Whole) -> Whole {
  claim result.value() == (n.value() * (n.value() - 1)).floor_div(2)

  n.mul(n.sub(Whole(1))).floor_div(Whole(2))
}

proof fn staircase_comes_off(
  count: Int,
  slope: Int,
  offset: Int,
  divisor: Int,
  rise: Int,
  base: Int,
) {
  require count >= 0, divisor > 0
  decreases count
  claim plain_sum(count, slope + rise * divisor, offset + base * divisor, divisor)
    == plain_sum(count, slope, offset, divisor)
      + rise * (count * (count - 1)).floor_div(2)
      + base * count

  if count > 0 {
    last = count - 1
    staircase_comes_off(last, slope, offset, divisor, rise, base)
    multiples_come_off(slope * last + offset, rise * last + base, divisor)
    multiples_come_off(last * (last - 1), last, 2)
  }
}

proof fn multiples_come_off(n: Int, times: Int, divisor: Int) {
  require divisor > 0
  claim (n + times * divisor).floor_div(divisor) == n.floor_div(divisor) + times
}

proof fn first_term_comes_off(count: Int, slope: Int, offset: Int, divisor: Int) {
  require count >= 0, divisor > 0
  decreases count
  claim plain_sum(count + 1, slope, offset, divisor)
    == offset.floor_div(divisor) + plain_sum(count, slope, offset + slope, divisor)

  if count > 0 { first_term_comes_off(count - 1, slope, offset, divisor) }
}

proof fn same_from_the_side(count: Int, slope: Int, offset: Int, divisor: Int) {
  require count >= 0, 0 <= slope < divisor, 0 <= offset < divisor
  decreases count

  spec top = slope * count + offset
  claim plain_sum(count, slope, offset, divisor)
    == plain_sum(top.floor_div(divisor), divisor, top.floor_mod(divisor), slope)

  if count > 0 {
    same_from_the_side(count - 1, slope, offset, divisor)
    if slope > 0 {
      height = (top - slope).floor_div(divisor)
      rest = (top - slope).floor_mod(divisor)
      staircase_comes_off(height, divisor, rest, slope, 0, 1)
      if rest + slope >= divisor {
        first_term_comes_off(height, divisor, rest + slope - divisor, slope)
      }
    }
  }
}

// Pick's theorem, for a line from one grid point to another. It takes a step that has no common
// factor so many times.
pub proof fn whole_steps_have_a_formula(times: Int, slope: Int, divisor: Int) {
  require times >= 0, divisor > 0, are_coprime(slope, divisor)

  spec count = times * divisor
  claim 2 * plain_sum(count, slope, 0, divisor) == (count - 1) * (times * slope - 1) + times - 1

  terms_pair_up(times, slope, divisor, count)
  multiples_come_off(0, times * slope, divisor)
}

// Each of the first terms goes with one of the last. A pair is 1 short, unless it's on the line.
proof fn terms_pair_up(times: Int, slope: Int, divisor: Int, pairs: Int) {
  require divisor > 0, are_coprime(slope, divisor), 0 <= pairs <= times * divisor
  decreases pairs

  spec end = times * divisor + 1
  claim plain_sum(pairs, slope, 0, divisor)
      + plain_sum(end, slope, 0, divisor)
      - plain_sum(end - pairs, slope, 0, divisor)
    == pairs * (times * slope - 1) + (pairs + divisor - 1).floor_div(divisor)

  if pairs > 0 {
    terms_pair_up(times, slope, divisor, pairs - 1)
    one_pair_adds_up(times, slope, divisor, pairs - 1)
  }
}

proof fn one_pair_adds_up(times: Int, slope: Int, divisor: Int, at: Int) {
  require divisor > 0, are_coprime(slope, divisor), at >= 0
  claim (slope * at).floor_div(divisor) + (slope * (times * divisor - at)).floor_div(divisor)
    == times * slope - 1 + (at + divisor).floor_div(divisor) - (at + divisor - 1).floor_div(divisor)

  (height, rest) = ((slope * at).floor_div(divisor), (slope * at).floor_mod(divisor))
  (steps, beyond) = (at.floor_div(divisor), at.floor_mod(divisor))
  if rest == 0 and at > 0 { terms_are_a_multiple(slope, divisor, height, at) }

  // The line has a grid point only after each whole step.
  if beyond == 0 { multiples_come_off(0, slope * steps, divisor) }
  prove (rest == 0) == (beyond == 0)

  multiples_come_off(-rest, times * slope - height, divisor)
  multiples_come_off(beyond, steps + 1, divisor)
  multiples_come_off(beyond - 1, steps + 1, divisor)
}
