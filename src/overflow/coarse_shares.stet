// Bounds on a polynomial's value at one weight, which are quick to work out however many
// coefficients it has.

import big { power }
import ../arithmetic/numbers { nat }
import ../polynomial/cycle_type { Positive }
import ../specs/fractions { Fraction, only_the_constant_is_left }
import ./rounded { Ratio, Rounded, Rounding, bound_is_looser, exactly, over_one_bottom, power_of }

// `all` is the value when the variable is the weight, and `empty` is the value when it's 0.
pub data Totals { weight: Positive, all: Rounded, empty: Rounded }

pub fn Totals.position(weight: Positive) -> Totals {
  claim result.weight == weight
  claim every rounding: Rounding { result.bounds(Fraction.position(), rounding) }

  Totals { weight, all: exactly(nat(weight)), empty: rounded.zero() }
}

pub fn Totals.constant(share: Rounded, weight: Positive) -> Totals {
  claim result.weight == weight
  claim every ratio: Ratio {
    every rounding: Rounding {
      if share.bounds(ratio, rounding) { result.bounds(Fraction.constant(ratio), rounding) }
    }
  }

  Totals { weight, all: share, empty: share }
}

pub fn Totals.plus(self, other: Totals, rounding: Rounding) -> Totals {
  proved require @weight == other.weight
  claim result.weight == @weight
  claim every a: Fraction {
    every b: Fraction {
      if @bounds(a, rounding) and other.bounds(b, rounding) { result.bounds(a.plus(b), rounding) }
    }
  } by {
    over_one_bottom(@all, a.total(@weight), other.all, b.total(@weight), rounding)
    over_one_bottom(@empty, a.at(0), other.empty, b.at(0), rounding)
    prove a.plus(b).total(@weight) == a.total(@weight).plus(b.total(@weight))
    prove a.plus(b).at(0) == a.at(0).plus(b.at(0))
  }

  Totals {
    weight: @weight,
    all: @all.plus(other.all, rounding),
    empty: @empty.plus(other.empty, rounding),
  }
}

pub fn Totals.times(self, other: Totals, rounding: Rounding) -> Totals {
  proved require @weight == other.weight
  claim result.weight == @weight
  claim every a: Fraction {
    every b: Fraction {
      if @bounds(a, rounding) and other.bounds(b, rounding) { result.bounds(a.times(b), rounding) }
    }
  } by {
    only_the_constant_is_left(a.top)
    prove a.times(b).total(@weight) == a.total(@weight).times(b.total(@weight))
    prove a.times(b).at(0) == a.at(0).times(b.at(0))
  }

  Totals {
    weight: @weight,
    all: @all.times(other.all, rounding),
    empty: @empty.times(other.empty, rounding),
  }
}

// No coefficient is more than it would be if it made up the whole value.
pub fn Totals.most_at(self, size: Size, rounding: Rounding) -> Rounded {
  proved require rounding.is_up
  claim every exact: Fraction {
    if @bounds(exact, rounding) { result.bounds(exact.at(size), rounding) }
  } by {
    alone = exact.total(@weight).times(Ratio { top: 1, bottom: power(@weight, size) })
    bound_is_looser(result, alone, exact.at(size), rounding)
  }

  @all.times(power_of(@weight, size, rounding.opposite()).inverse(rounding), rounding)
}

pub spec fn Totals.bounds(self, exact: Fraction, rounding: Rounding) -> Bool {
  @all.bounds(exact.total(@weight), rounding) and @empty.bounds(exact.at(0), rounding)
}

pub proof fn equal_fractions_have_equal_totals(
  totals: Totals,
  ours: Fraction,
  theirs: Fraction,
  rounding: Rounding,
) {
  require totals.bounds(ours, rounding), ours.equals(theirs)
  claim totals.bounds(theirs, rounding)

  fractions.equal_fractions_have_equal_shares(ours, theirs)
  bound_is_looser(totals.all, ours.total(totals.weight), theirs.total(totals.weight), rounding)
  bound_is_looser(totals.empty, ours.at(0), theirs.at(0), rounding)
}
