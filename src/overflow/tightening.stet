// Says whether a quotient is too large for an Int, when it may have too many digits to write out.
//
// It's bounded from below and from above, more and more closely, until one of the bounds settles
// it.

import big { Nat }
import ../polynomial/cycle_type { Positive }
import ./rounded { Ratio, Rounded, Rounding }

pub trait Quotient {
  // Its value, for claims.
  spec exact(self) -> Ratio

  // A `coarse` bound is from above, at that weight. It's quick, and is enough for most counts that
  // fit.
  bound(self, rounding: Rounding, coarse: Positive?) -> Rounded
}

// The quotient is also divided by `divisor`. Between 2^63 - 1 and 2^63 either answer will do, since
// a count is a whole number. That gap is why the bounds never have to meet.
pub fn plainly_overflows<Q: Quotient>(quotient: Q, divisor: Nat, weights: [Positive]) -> Bool {
  spec exact = quotient.exact()

  proved require divisor.value() > 0
  claim if result { exact.top > ((1 << 63) - 1) * divisor.value() * exact.bottom }
  claim if not result { exact.top < (1 << 63) * divisor.value() * exact.bottom }

  // The limits are in halves.
  limit = divisor.shl(64)
  coarsely = Rounding { is_up: true, effort: 0 }
  for weight in weights {
    if not reaches(quotient, limit, coarsely, coarse: weight) { return false }
  }

  nearly = divisor.mul(Nat.from_u64(u64.max_value()))
  var effort = 0
  loop {
    (down, up) = (Rounding { is_up: false, effort }, Rounding { is_up: true, effort })
    if reaches(quotient, nearly, down) { return true }
    if not reaches(quotient, limit, up) { return false }

    effort += 1
  }
}

// Says whether a bound on the quotient is at least this many halves.
fn reaches<Q: Quotient>(
  quotient: Q,
  halves: Nat,
  rounding: Rounding,
  coarse: Positive? = none,
) -> Bool {
  spec exact = quotient.exact()

  proved require halves.value() > 0
  claim if result != rounding.is_up { result == (2 * exact.top >= halves.value() * exact.bottom) }

  quotient.bound(rounding, coarse).reaches(halves, rounding)
}
