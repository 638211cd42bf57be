import random
import ../numbers/floor_sum { floor_sum }
import ../numbers/whole { Whole }
import ./crossings { part_bits, too_many_rows }

fn exact_sum(count: F64, slope: F64, offset: Int) -> Whole {
  floor_sum(Whole(Int(count)), Whole(Int(slope)), Whole(offset), Whole(1 << part_bits))
}

// The slopes are close to simple fractions, so that the line keeps passing close to points.
test "floats give the exact floor sums of the longest edges, and the room beside them" (seed: Int) {
  var rng = random.new(seed), count = zeros, slope = zeros, offset = zeros
  for lane in 0..block {
    count[lane] = too_many_rows - 1.0 - F64(rng.below(1 << rng.below(15)))
    simple = (rng.between(-200, 200) << part_bits) / rng.between(1, 100)
    slope[lane] = F64(simple + rng.between(-1, 1) * rng.below(1 << rng.below(part_bits)))
    offset[lane] = F64(rng.between(-1 << part_bits, 1 << part_bits)) + 0.5
  }

  var total = zeros, slack = [F64.infinity(); block]
  add_floor_sums(count, slope, offset, edit total, edit slack)
  for lane in 0..block {
    start = Int(offset[lane].floor())
    expect exact_sum(count[lane], slope[lane], start) == Whole(Int(total[lane]))
    expect exact_sum(count[lane], slope[lane], start + Int(slack[lane].floor()))
      == Whole(Int(total[lane]))
  }
}
