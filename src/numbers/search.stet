// Searches for where a test turns true. The test has to stay true from there on.

// Returns the first number after `low` that passes, given that `high` does.
pub inline fn bisect(low: i128, high: i128, passes: fn(i128) -> Bool) -> i128 {
  require low < high
  claim low < result <= high
  claim (result == high or passes(result)) and (result == low + 1 or not passes(result - 1))
  claim result == high or answer(passes, result) returns _
  claim result == low + 1 or answer(passes, result - 1) returns _

  var failing = low, passing = high
  while passing - failing > 1 {
    invariant low <= failing < passing <= high
    invariant (passing == high or passes(passing)) and (failing == low or not passes(failing))
    invariant passing == high or answer(passes, passing) returns _
    invariant failing == low or answer(passes, failing) returns _
    decreases passing - failing

    middle = failing + ((passing - failing) >> 1)
    if passes(middle) { passing = middle } else { failing = middle }
  }

  passing
}

// Returns the first positive number that passes. There has to be one, and the closer it is, the
// sooner it's found.
pub inline fn gallop(passes: fn(i128) -> Bool) -> i128 {
  claim result > 0 and passes(result) and (result == 1 or not passes(result - 1))
  claim answer(passes, result) returns _ and (result == 1 or answer(passes, result - 1) returns _)

  var low: i128 = 0, high: i128 = 1
  while not passes(high) {
    invariant 0 <= low < high and (low == 0 or not passes(low))
    invariant low == 0 or answer(passes, low) returns _
    decreases i128.max_value() - high

    (low, high) = (high, high + high)
  }

  bisect(low, high, passes)
}

// A number, and what a rising function gives for it.
pub data Sample { at: i128, value: Int }

// Counts that don't rise smoothly are left to bisection after this many guesses.
const most_guesses = 20

// Returns the last number at which a rising function is at most `limit`, given that it's so at
// `low` and not at `high`. Each guess follows the line through the last two samples, so where the
// function is smooth it takes a few, however long the range is.
pub inline fn interpolate(
  take low: Sample,
  take high: Sample,
  limit: Int,
  value_at: fn(i128) -> Int,
) -> i128 {
  var earlier = low, latest = high
  for _ in 0..most_guesses {
    if high.at - low.at == 1 { return low.at }
    at = if latest.reaches(limit, earlier) is some(guess) and low.at <= guess <= high.at {
      guess.clamp(low.at + 1, high.at - 1)
    } else {
      low.at + ((high.at - low.at) >> 1)
    }

    (earlier, latest) = (latest, Sample { at, value: value_at(at) })
    if latest.value > limit { high = latest } else { low = latest }
  }

  bisect(low.at, high.at, at => value_at(at) > limit) - 1
}

// Returns where the line through two samples has a value, rounded down, unless it's level.
fn Sample.reaches(self, value: Int, other: Sample) -> i128? {
  if @value == other.value { return none }
  @at + ((@at - other.at).abs() * (value - @value)).floor_div((@value - other.value).abs())
}

// Returns the last number from `first` up to `end` that passes, given that `first` does. Here the
// test turns false, and has to stay so. No branch depends on its answers.
pub inline fn last_passing(first: Int, end: Int, passes: fn(Int) -> Bool) -> Int {
  proved require first < end
  claim first <= result < end
  claim (result == first or passes(result)) and (result == end - 1 or not passes(result + 1))

  var found = first, size = end - first
  while size > 1 {
    invariant first <= found < found + size <= end and (found == first or passes(found))
    invariant found + size == end
      or (size > 1 and not passes(found + size - 1))
      or not passes(found + size)
    decreases size

    half = size >> 1
    found += half * Int(passes(found + half))
    size -= half
  }

  found
}

// This lets a claim say that a test was made and didn't panic, which it can't say of a closure.
fn answer(passes: fn(i128) -> Bool, number: i128) -> Bool { passes(number) }
