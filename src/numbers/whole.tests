// Numbers on both sides of each limit at which the arithmetic changes its method.
fn edge_cases() -> List<big.Integer> {
  var numbers = List<big.Integer>()
  for bits in [0, 2, 63, 64, 127, 200] {
    for offset in -1..=1 {
      number = big.Integer.from_int(1).shl(bits).add_int(offset)
      numbers.extend([number, number.neg()])
    }
  }

  numbers
}

test "arithmetic agrees with big integers, and equal values are ==" {
  for a in edge_cases() {
    x = Whole.from_big(a)
    expect x.to_int() == a.to_int() and x.sign() == a.sign() and "{x}" == "{a}"
    for b in edge_cases() {
      y = Whole.from_big(b)
      expect x.add(y) == Whole.from_big(a.add(b))
      expect x.sub(y) == Whole.from_big(a.sub(b))
      expect x.mul(y) == Whole.from_big(a.mul(b))
      expect x.compare(y) == a.compare(b)
      expect x.gcd(y) == Whole.from_big(a.magnitude.gcd(b.magnitude).to_integer())
      if y.sign() > 0 {
        expect x.floor_div(y) == Whole.from_big(try a.div_rounded(b, :floor))
        expect x.ceil_div(y) == Whole.from_big(try a.div_rounded(b, :ceiling))
      }
    }
  }
}

test "a square root is rounded down" {
  for number in edge_cases() {
    root = Whole.from_big(number).abs().add(Whole(1))
    square = root.mul(root)
    expect square.isqrt() == root
    expect square.sub(Whole(1)).isqrt() == root.sub(Whole(1))
  }
}
