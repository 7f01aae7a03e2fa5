// The check that an ordinary count is refused exactly when its big count doesn't fit in an Int.

import big { Nat }
import symmetry { CountOverflow }

pub fn expect_given_if_it_fits(big_count: Nat, count: fn() -> Int fails CountOverflow) {
  if big_count.to_integer().to_int() is some(fitting) {
    expect count() == fitting
  } else {
    expect count() fails CountOverflow {}
  }
}
