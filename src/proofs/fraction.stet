// Why each number has just one form.

part of fraction

// A number of billionths, and how many times it's halved.
spec data Halved { count: Int, halvings: Int }

// No twos are left to cancel.
spec fn Halved.is_lowest(self) -> Bool {
  @halvings == 0 or (@halvings > 0 and @count.floor_mod(2) == 1)
}

// It's a `decimal` or a `binary`.
spec fn Halved.is_short(self) -> Bool {
  @is_lowest()
    and @halvings <= 96
    and if @halvings == 0 {
      -(1 << 63) <= @count < 1 << 63
    } else {
      -(1 << 111) <= @count < 1 << 111
    }
}

spec fn Halved.equals(self, top: Int, bottom: Int) -> Bool {
  @halvings >= 0 and @count * bottom == top * (billion << @halvings)
}

spec fn fits_billionths(top: Int, bottom: Int) -> Bool {
  any halved: Halved { halved.is_short() and halved.equals(top, bottom) }
}

spec fn Fraction.billionths_form(self) -> Halved {
  Halved { count: @top(), halvings: if @form is :binary(halvings, _, _, _) { halvings } else { 0 } }
}

proof fn billionths_fit(top: Int, bottom: Int, halved: Halved) {
  require halved.is_short(), halved.equals(top, bottom)
  claim fits_billionths(top, bottom)
}

// Being the same number passes through a middle one.
internal proof fn same_number(a: Int, under_a: Int, b: Int, under_b: Int, c: Int, under_c: Int) {
  claim if under_b != 0 and a * under_b == b * under_a and b * under_c == c * under_b {
    a * under_c == c * under_a
  }
}

// An odd number times a power of two isn't a multiple of any higher one.
proof fn twos_are_unique(odd: Int, twos: Int, other: Int, other_twos: Int) {
  require odd.floor_mod(2) == 1,
    twos >= 0,
    other_twos >= 0,
    odd * (1 << twos) == other * (1 << other_twos)
  claim other_twos <= twos and other == odd * (1 << (twos - other_twos))

  if other_twos > twos {
    prove odd * (1 << twos) == 2 * other * (1 << (other_twos - twos - 1)) * (1 << twos)
  } else {
    shift_of_sum(other_twos, twos - other_twos)
  }
}

proof fn billionths_are_unique(a: Halved, b: Halved) {
  require a.is_lowest(), b.is_lowest(), a.equals(b.count, billion << b.halvings)
  claim a == b

  if b.halvings > 0 { twos_are_unique(b.count, a.halvings, a.count, b.halvings) }
}

proof fn fewer_twos_come_off(count: i128, zeros: Int, twos: Int) {
  require 0 <= twos <= min(zeros, 96), zeros <= 128
  require count == 0 or (zeros < 128 and (count >> zeros) << zeros == count)
  claim (count >> twos) * (1 << twos) == count

  if count != 0 {
    prove count == (count >> zeros) * (1 << (zeros - twos)) * (1 << twos)
  }
}

proof fn halvings_come_off(count: Int, halvings: Int, rest: Int, twos: Int) {
  spec lowest = Halved { count: rest, halvings: halvings - twos }

  require 0 <= twos <= halvings, rest * (1 << twos) == count, lowest.is_lowest()

  claim lowest.equals(count, billion << halvings)
  claim if fits_billionths(count, billion << halvings) { lowest.is_short() }

  shift_of_sum(twos, halvings - twos)
  prove every other: Halved {
    if other.is_short() and other.equals(count, billion << halvings) { lowest.is_short() }
  } by {
    billionths_are_unique(other, lowest)
  }
}

proof fn short_terms_are_small(top: Int, bottom: Int) {
  require bottom > 0
  claim if are_coprime(top, bottom) and fits_billionths(top, bottom) {
    -(1 << 111) <= top <= 1 << 111 and bottom <= billion << 96
  }

  if are_coprime(top, bottom) {
    prove every halved: Halved {
      if halved.is_short() and halved.equals(top, bottom) {
        -(1 << 111) <= top <= 1 << 111 and bottom <= billion << 96
      }
    } by {
      prove billion << halved.halvings <= billion << 96
    }
  }
}

// An odd factor of a number that has been doubled is a factor of the number.
proof fn odd_factor_is_left(odd: Int, other: Int, n: Int, twos: Int) {
  require odd > 0, odd.floor_mod(2) == 1, twos >= 0, odd * other == n * (1 << twos)
  decreases twos
  claim n == n / odd * odd and other == n / odd * (1 << twos)

  if twos == 0 {
    multiple_divides_evenly(n, other, odd)
  } else {
    half = other.floor_div(2)
    odd_factor_is_left(odd, half, n, twos - 1)
  }
}

spec fn are_billionths(top: Int, odd: Int, twos: Int) -> Bool {
  odd > 0
    and odd <= fives
    and fives % odd == 0
    and twos <= 105
    and -(1 << 111) <= top * (fives / odd * (1 << max(9 - twos, 0))) <= 1 << 111
}

proof fn short_terms_are_billionths(top: Int, bottom: Int, odd: Int, twos: Int) {
  require bottom > 0, twos >= 0, odd.floor_mod(2) == 1, bottom == odd * (1 << twos)
  claim if are_coprime(top, bottom) and fits_billionths(top, bottom) {
    are_billionths(top, odd, twos)
  }

  if are_coprime(top, bottom) {
    prove every halved: Halved {
      if halved.is_short() and halved.equals(top, bottom) { are_billionths(top, odd, twos) }
    } by {
      terms_give_billionths(top, odd, twos, halved)
    }
  }
}

proof fn terms_give_billionths(top: Int, odd: Int, twos: Int, halved: Halved) {
  require twos >= 0, odd > 0, odd.floor_mod(2) == 1
  require are_coprime(top, odd * (1 << twos)),
    halved.is_short(),
    halved.equals(top, odd * (1 << twos))
  claim are_billionths(top, odd, twos)

  (bottom, all_twos) = (odd * (1 << twos), halved.halvings + 9)
  terms_are_a_multiple(top, bottom, halved.count, billion << halved.halvings)
  times = (billion << halved.halvings) / bottom
  odd_factor_is_left(odd, times * (1 << twos), fives, all_twos)
  rest = fives / odd
  twos_are_unique(rest, all_twos, times, twos)
}

proof fn billionths_are_right(top: Int, odd: Int, twos: Int) {
  require odd > 0, twos >= 0, fives % odd == 0
  claim top * (fives / odd * (1 << max(9 - twos, 0))) * (odd * (1 << twos))
    == top * (billion << max(twos - 9, 0))

  if twos > 9 { shift_of_sum(twos - 9, 9) } else { shift_of_sum(9 - twos, twos) }
}

proof fn zeros_come_off(word: u64) {
  spec zeros = word.trailing_zeros()
  claim if word != 0 {
    zeros < 64 and (word >> zeros) << zeros == word and (word >> zeros) & 1 == 1
  }
}

proof fn low_zeros_come_off(n: i128) {
  spec (low, high) = (u64.wrap(n), u64.wrap(n >> 64))
  spec zeros = if low != 0 { low.trailing_zeros() } else { 64 + high.trailing_zeros() }
  claim if n != 0 {
    zeros < 128 and (n >> zeros) << zeros == n and (n >> zeros) & 1 == 1
  }

  if n != 0 {
    (word, rest) = if low != 0 {
      (low, Int(n >> 64))
    } else {
      (high, if n < 0 { -1 } else { 0 })
    }

    twos = word.trailing_zeros()
    zeros_come_off(word)
    shift_of_sum(twos, 64 - twos)
    shift_of_sum(63 - twos, 1)
    odd = 2 * (rest * (1 << (63 - twos))) + (word >> twos)
    prove odd * (1 << twos) == rest * (1 << 64) + word
    shift_of_sum(64, twos)
    multiple_divides_evenly(n, odd, 1 << zeros)
    prove n >> zeros == odd and odd.floor_mod(2) == 1
  }
}

proof fn common_fives_come_off(count: Int, common: Int, halvings: Int) {
  require common > 0, halvings >= 0, fives % common == 0, count % fives % common == 0
  claim count / common * (billion << halvings) == count * ((billion / common) << halvings)

  (share, rest) = (fives / common, count % fives / common)
  multiple_divides_evenly(count, count / fives * share + rest, common)
  multiple_divides_evenly(billion, 512 * share, common)
}

// Any terms for a fraction's ratio are terms for the fraction.
internal proof fn ratio_stands_in(fraction: Fraction, top: Int, bottom: Int) {
  claim if fraction.ratio() returns ratio and ratio.equals(top, bottom) {
    fraction.equals(top, bottom)
  }
}
