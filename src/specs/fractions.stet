// Polynomials in one variable whose coefficients are fractions with the same denominator.
// It's all for claims, and none of it is compiled.

import big { power }
import ../overflow/rounded { Ratio }
import ./agreement
import ./formal_series { Item, Powers, Probe, coefficient, scaled, value }

// The variable is z.
pub spec data Fraction { top: List<Item>, bottom: Int } where bottom >= 1

pub spec fn sized(size: Int) -> Powers { formal_series.powers(0, 0, size) }

pub spec fn Fraction.at(self, size: Int) -> Ratio {
  Ratio { top: coefficient(@top, sized(size)), bottom: @bottom }
}

pub spec fn Fraction.top_at(self, probe: Probe) -> Int { value(@top, probe) }

pub spec fn weighing(weight: Int) -> Probe { Probe { base: weight, scales: sized(1) } }

// Its value when the variable is `weight`.
pub spec fn Fraction.total(self, weight: Size) -> Ratio {
  opaque

  claim result.top == @top_at(weighing(weight)) and result.bottom == @bottom
  claim every size: Size { @at(size).top * power(weight, size) <= result.top } by {
    one_size_is_no_more(@top, weight, size)
  }

  proof one_size_is_no_more(@top, weight, 0)

  Ratio { top: @top_at(weighing(weight)), bottom: @bottom }
}

pub spec fn Fraction.zero() -> Fraction { Fraction { top: [], bottom: 1 } }

pub spec fn Fraction.position() -> Fraction {
  Fraction { top: [Item { powers: sized(1), weight: 1 }], bottom: 1 }
}

pub spec fn Fraction.constant(ratio: Ratio) -> Fraction {
  Fraction { top: formal_series.constant(ratio.top), bottom: ratio.bottom }
}

pub spec fn Fraction.whole(number: Int) -> Fraction {
  require number >= 0

  Fraction.constant(rounded.whole(number))
}

// What's left when the variable is 0.
pub spec fn Fraction.empty(self) -> Fraction { Fraction.constant(@at(0)) }

pub spec fn Fraction.plus(self, other: Fraction) -> Fraction {
  Fraction {
    top: formal_series.plus(scaled(@top, other.bottom), scaled(other.top, @bottom)),
    bottom: @bottom * other.bottom,
  }
}

pub spec fn Fraction.times(self, other: Fraction) -> Fraction {
  Fraction { top: formal_series.times(@top, other.top), bottom: @bottom * other.bottom }
}

pub spec fn Fraction.over(self, divisor: Int) -> Fraction {
  require divisor >= 1

  @times(Fraction.constant(Ratio { top: 1, bottom: divisor }))
}

pub spec fn Fraction.raised(self, exponent: Int) -> Fraction {
  Fraction { top: formal_series.raised(@top, exponent), bottom: power(@bottom, exponent) }
}

pub spec fn Fraction.equals(self, other: Fraction) -> Bool {
  every probe: Probe {
    @top_at(probe) * other.bottom == other.top_at(probe) * @bottom
  }
}

pub spec fn Fraction.spans(self, fewest: Int, most: Int) -> Bool {
  every at: Powers {
    if not fewest <= at.size() <= most { coefficient(@top, at) == 0 }
  }
}

pub proof fn equal_fractions_have_equal_shares(ours: Fraction, theirs: Fraction) {
  require ours.equals(theirs)
  claim every at: Powers {
    coefficient(ours.top, at) * theirs.bottom == coefficient(theirs.top, at) * ours.bottom
  }

  formal_series.same_values_same_coefficients(
    scaled(ours.top, theirs.bottom),
    scaled(theirs.top, ours.bottom),
  )
}

pub proof fn spans_add(
  left: Fraction,
  right: Fraction,
  left_fewest: Int,
  left_most: Int,
  right_fewest: Int,
  right_most: Int,
) {
  require left.spans(left_fewest, left_most), right.spans(right_fewest, right_most)
  claim left.times(right).spans(left_fewest + right_fewest, left_most + right_most)

  agreement.each_item_counts(left.top)
}

pub proof fn powers_split_in_halves(base: Fraction, exponent: Int) {
  spec half = base.raised(exponent / 2)
  spec all = base.raised(exponent)

  require exponent >= 0

  claim if exponent % 2 == 0 { half.times(half).equals(all) }
  claim if exponent % 2 == 1 { half.times(half.times(base)).equals(all) }

  found = if exponent % 2 == 0 { half.times(half) } else { half.times(half.times(base)) }
  prove every probe: Probe { found.top_at(probe) == all.top_at(probe) } by {
    powers_in_halves(base.top_at(probe), exponent)
  }
}

proof fn powers_in_halves(base: Int, exponent: Int) {
  spec half = power(base, exponent / 2)

  require exponent >= 0

  claim power(base, exponent) == if exponent % 2 == 0 { half * half } else { half * (half * base) }
}

// Every variable is 0.
pub spec fn nowhere() -> Probe { Probe { base: 0, scales: formal_series.powers(1, 1, 1) } }

pub proof fn only_the_constant_is_left(list: [Item]) {
  claim value(list, nowhere()) == coefficient(list, sized(0))

  prove every item in list {
    item.value(nowhere()) == if item.powers == sized(0) { item.weight } else { 0 }
  }
}

proof fn one_size_is_no_more(list: [Item], weight: Size, size: Size) {
  claim 0 <= coefficient(list, sized(size)) * power(weight, size) <= value(list, weighing(weight))
  decreases list.size

  if list.last() is some(last) { one_size_is_no_more(list[..list.size - 1], weight, size) }
}
