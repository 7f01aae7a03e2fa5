// Says whether a quotient is too large for an Int, when it may have too many digits to write out.
//
// It's bounded from below and from above, more and more closely, until one of the bounds settles
// it.

import big { Nat }
import ../polynomial/cycle_type { Positive }
import ./rounded { Rounded, Rounding }

// The quotient is also divided by `divisor`. Between 2^63 - 1 and 2^63 either answer will do, since
// a count is a whole number. That gap is why the bounds never have to meet.
//
// `bound` returns a bound on the quotient. If it's given one of the `weights`, that's a coarse one
// from above, which is quick, and is enough for most counts that fit.
pub fn plainly_overflows(
  divisor: Nat,
  weights: [Positive],
  bound: fn(Rounding, Positive?) -> Rounded,
) -> Bool {
  proved require divisor.value() > 0

  // The limits are in halves.
  limit = divisor.shl(64)
  coarsely = Rounding { is_up: true, effort: 0 }
  for weight in weights {
    if not bound(coarsely, weight).reaches(limit, coarsely) { return false }
  }

  nearly = divisor.mul(Nat.from_u64(u64.max_value()))
  var effort = 0
  loop {
    (down, up) = (Rounding { is_up: false, effort }, Rounding { is_up: true, effort })
    if bound(down, none).reaches(nearly, down) { return true }
    if not bound(up, none).reaches(limit, up) { return false }

    effort += 1
  }
}
