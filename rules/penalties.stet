// Penalties are kept exactly, as whole numbers of the finest possible step. A float won't do, since
// a bin that's 1 in N takes them to about N, and then needs a step far below 1 / N.

must only panic explicitly

// A penalty of 1.
pub const one = 1 << 56

// This has room for a step of 1 from each of the most proposals that can be counted.
pub type Penalty = i128 where 0 <= it <= i128(one) * one

// From here up, a float has no room for a fraction.
const whole_floats = 1 << 53

// The penalty of 1 / `inverse_step`, exactly.
pub fn of_step(inverse_step: Size) -> Size {
  require inverse_step > 0

  claim if inverse_step.is_power_of_two() { result > 0 and result * inverse_step == one }

  one / inverse_step
}

// Each visit added a whole number of today's steps, since the step only halves.
pub spec fn is_from_visits(penalty: Int, visits: Int, inverse_step: Int) -> Bool {
  0 < inverse_step <= one
    and penalty % (one / inverse_step) == 0
    and visits * (one / inverse_step) <= penalty
}

pub fn to_float(penalty: Penalty) -> F64 {
  claim 0.0 <= result <= 1e20 and (result == 0.0) == (penalty == 0)

  // Its whole part and its fraction both come through, but for rounding.
  claim {
    fraction = F64(Int(penalty % one)) / F64(one)
    (result - F64(Int(penalty / one)) - fraction).abs() <= 2e-15 * result
  }

  whole = Int(penalty / one)
  if whole >= whole_floats { return F64(whole) }
  F64(whole) + F64(Int(penalty % one)) / F64(one)
}

// How far `penalty` is above `other`. It's rounded after subtracting, so their size costs nothing.
pub fn difference(penalty: Penalty, other: Penalty) -> F64 {
  claim (result > 0.0) == (penalty > other) and (result == 0.0) == (penalty == other)
  claim result.abs() == to_float(max(penalty, other) - min(penalty, other))

  if penalty >= other { to_float(penalty - other) } else { -to_float(other - penalty) }
}

// Rounding never puts two penalties in the wrong order.
pub proof fn to_float_keeps_order(low: Penalty, high: Penalty) {
  claim if low <= high { to_float(low) <= to_float(high) }

  fractions_keep_order(low / one, low % one, high % one)
  fractions_keep_order(high / one, high % one, one)
  wholes_keep_order(low / one, high / one)
}

proof fn fractions_keep_order(whole: Size, low: Size, high: Size) {
  spec with_low = F64(whole) + F64(low) / F64(one)

  claim F64(whole) <= with_low <= F64(whole) + 1.0
  claim if low <= high { with_low <= F64(whole) + F64(high) / F64(one) }
}

proof fn wholes_keep_order(low: Size, high: Size) {
  claim if low <= high { F64(low) <= F64(high) }
  claim if low < high and low < whole_floats { F64(low) + 1.0 <= F64(low + 1) <= F64(high) }
}

pub proof fn halving_keeps_whole_steps(penalty: Int, visits: Int, inverse_step: Size) {
  require inverse_step.is_power_of_two() and visits >= 0

  claim if is_from_visits(penalty, visits, inverse_step) and 2 * inverse_step <= one {
    is_from_visits(penalty, visits, 2 * inverse_step)
  }

  if 2 * inverse_step <= one { prove one / inverse_step == 2 * (one / (2 * inverse_step)) }
}
