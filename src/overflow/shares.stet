// Bounds on a polynomial in one variable whose coefficients are fractions. The coefficient for a
// number of positions is the share of the colorings of that size that count as distinct.

part proofs/shares

import big { Nat, power }
import ../arithmetic/numbers { nat }
import ../polynomial/cycle_type { Positive }
import ../specs/agreement
import ../specs/formal_series { Item, Powers, Probe, coefficient, convolution }
import ../specs/fractions { Fraction, equal_fractions_have_equal_shares, sized, spans_add }
import ./coarse_shares { Totals, equal_fractions_have_equal_totals }
import ./rounded { Ratio, Rounded, Rounding, bound_is_looser, exactly, whole }

// The arrangement has `slack` positions fewer than the most that it could, and `surplus` more than
// the fewest. None of its pieces is further than that from its own most, or fewest. A `coarse` plan
// doesn't tell sizes apart, and bounds them all from above by the value at that weight.
pub data Plan { slack: Size, surplus: Size, rounding: Rounding, coarse: Positive? = none }
  where coarse is none or rounding.is_up

fn Plan.admits(self, size: Int, fewest: Size, most: Size) -> Bool {
  @coarse is none and most - @slack <= size and size <= fewest + @surplus
}

// It bounds the `exact` coefficients for the sizes that the plan admits. One that's absent is 0.
pub type Shares {
  by_size: Map<Size, Rounded>,
  totals: Totals? = none,
  pub readonly fewest: Size,
  pub readonly most: Size,
  pub readonly plan: Plan,
  pub readonly exact: ProofOnly<Fraction>,
}
  claim @fewest <= @most and @exact.spans(@fewest, @most)
  claim every size, _ in @by_size { @fewest <= size <= @most }
  claim if @totals is some(totals) {
    @plan.coarse == totals.weight and totals.bounds(@exact, @plan.rounding)
  } else {
    @plan.coarse is none
  }
  claim every size: Size {
    if @plan.admits(size, @fewest, @most) {
      is_bound(@by_size.get(size), @exact.at(size), @plan.rounding)
    }
  }

pub fn Shares.zero(fewest: Size, most: Size, plan: Plan) -> Shares {
  proved require fewest <= most
  claim result.is_for(Fraction.zero(), fewest, most, plan)

  totals = plan.coarse.map(weight => Totals.constant(rounded.zero(), weight))
  Shares { by_size: Map(), totals, fewest, most, plan, exact: proof_only(Fraction.zero()) }
}

pub fn Shares.position(plan: Plan) -> Shares {
  claim result.is_for(Fraction.position(), 1, 1, plan)

  var by_size = Map<Size, Rounded>()
  if plan.coarse is none { by_size[1] = exactly(nat(1)) }
  totals = plan.coarse.map(weight => Totals.position(weight))
  Shares { by_size, totals, fewest: 1, most: 1, plan, exact: proof_only(Fraction.position()) }
}

pub fn Shares.constant(take share: Rounded, ratio: ProofOnly<Ratio>, plan: Plan) -> Shares {
  proved require share.bounds(ratio, plan.rounding)
  claim result.is_for(Fraction.constant(ratio), 0, 0, plan)

  var by_size = Map<Size, Rounded>()
  totals = plan.coarse.map(weight => Totals.constant(share, weight))
  if plan.coarse is none { by_size[0] = share }
  Shares { by_size, totals, fewest: 0, most: 0, plan, exact: proof_only(Fraction.constant(ratio)) }
}

pub fn Shares.whole(number: Nat, plan: Plan) -> Shares {
  claim result.is_for(Fraction.whole(number.value()), 0, 0, plan)

  Shares.constant(exactly(number), proof_only(whole(number.value())), plan)
}

pub fn Shares.at(self, size: Size) -> Rounded {
  claim if @most - @plan.slack <= size <= @fewest + @plan.surplus {
    result.bounds(@exact.at(size), @plan.rounding)
  }

  if @totals is some(totals) { return totals.most_at(size, @plan.rounding) }
  if @by_size.get(size) is some(share) { return share }
  rounded.zero()
}

// Keeps only the alternatives that have no positions.
pub fn Shares.empty(self) -> Shares {
  claim result.is_for(@exact.empty(), @fewest, @most, @plan)

  var by_size = Map<Size, Rounded>()
  if @by_size.get(0) is some(share) { by_size[0] = share }
  totals = @totals.map(ours => Totals.constant(ours.empty, ours.weight))
  Shares {
    by_size,
    totals,
    fewest: @fewest,
    most: @most,
    plan: @plan,
    exact: proof_only(@exact.empty()),
  }
}

pub fn Shares.size(self) -> Size { @by_size.size }

pub fn Shares.plus(take self, other: Shares) -> Shares {
  spec ours = (old self).exact
  spec sum = ours.plus(other.exact)

  proved require @plan == other.plan
  claim result.is_for(
    sum,
    min((old self).fewest, other.fewest),
    max((old self).most, other.most),
    other.plan,
  )

  (fewest, most, plan) = (min(@fewest, other.fewest), max(@most, other.most), @plan)
  totals: Totals? = if (@totals, other.totals) is (some(a), some(b)) {
    a.plus(b, plan.rounding)
  } else {
    none
  }

  spec before = @by_size
  var by_size = take @by_size
  for size, share in other.by_size {
    invariant every kept, _ in by_size { fewest <= kept <= most }
    invariant every at: Size {
      if other.by_size.has(at) and not _rest.has(at) {
        if plan.admits(at, fewest, most) { is_bound(by_size.get(at), sum.at(at), plan.rounding) }
      } else {
        by_size.get(at) == before.get(at)
      }
    }

    added = if by_size.get(size) is some(earlier) {
      earlier.plus(share, plan.rounding)
    } else {
      share
    }

    proof over_one_bottom(
      before.get(size),
      ours,
      other.by_size.get(size),
      other.exact,
      size,
      plan.rounding,
    )
    by_size[size] = added
  }

  prove every at: Size {
    if plan.admits(at, fewest, most) { is_bound(by_size.get(at), sum.at(at), plan.rounding) }
  } by {
    over_one_bottom(before.get(at), ours, other.by_size.get(at), other.exact, at, plan.rounding)
  }

  Shares { by_size, totals, fewest, most, plan, exact: proof_only(sum) }
}

pub fn Shares.times(self, other: Shares) -> Shares {
  proved require @plan == other.plan
  claim result.is_for(@exact.times(other.exact), @fewest + other.fewest, @most + other.most, @plan)

  if @totals is some(ours) and other.totals is some(theirs) {
    proof spans_add(@exact, other.exact, @fewest, @most, other.fewest, other.most)
    return Shares {
      by_size: Map(),
      totals: ours.times(theirs, @plan.rounding),
      fewest: @fewest + other.fewest,
      most: @most + other.most,
      plan: @plan,
      exact: proof_only(@exact.times(other.exact)),
    }
  }

  enough = 16 * (@plan.rounding.effort + 1).pow(3)
  if @plan.rounding.is_up or max(@size(), other.size()) <= enough { return @times_in_full(other) }
  @thinned(enough).times_in_full(other.thinned(enough))
}

fn Shares.times_in_full(self, other: Shares) -> Shares {
  spec product = @exact.times(other.exact)

  proved require @plan == other.plan, @plan.coarse is none
  claim result.is_for(product, @fewest + other.fewest, @most + other.most, @plan)

  (fewest, most) = (Size(@fewest + other.fewest), Size(@most + other.most))
  var by_size = Map<Size, Rounded>()
  for size in @sizes_with(other) {
    invariant every kept, share in by_size {
      fewest <= kept <= most and share.bounds(product.at(kept), @plan.rounding)
    }

    by_size[size] = @share_with(other, size)
  }

  proof spans_add(@exact, other.exact, @fewest, @most, other.fewest, other.most)
  prove every size: Size {
    if @plan.admits(size, fewest, most) and @plan.rounding.is_up and not by_size.has(size) {
      product.at(size).top == 0
    }
  } by {
    nothing_else_adds(self, other, @exact.top, size)
  }

  Shares { by_size, fewest, most, plan: @plan, exact: proof_only(product) }
}

// Returns the sizes in the product that the plan admits.
fn Shares.sizes_with(self, other: Shares) -> Set<Size> {
  spec fewest = @fewest + other.fewest
  spec most = @most + other.most

  proved require @plan.coarse is none
  claim every size in result {
    fewest <= size <= most and most - @plan.slack <= size <= fewest + @plan.surplus
  }

  claim every ours, _ in @by_size {
    every theirs, _ in other.by_size {
      if most - @plan.slack <= ours + theirs <= fewest + @plan.surplus {
        ours + theirs <= 1 << 56 and result.has(ours + theirs)
      }
    }
  }

  var sizes = Set<Size>()
  for ours, _ in @by_size {
    for theirs, _ in other.by_size {
      if @plan.admits(ours + theirs, @fewest + other.fewest, @most + other.most) {
        sizes.add(ours + theirs)
      }
    }
  }

  sizes
}

// Returns the product's coefficient for one size.
fn Shares.share_with(self, other: Shares, size: Size) -> Rounded {
  spec wanted = @exact.times(other.exact).at(size)

  proved require @plan == other.plan, is_admitted(size, self, other)
  claim result.bounds(wanted, @plan.rounding)

  var total = rounded.zero()
  spec var left = @exact.top
  spec var added = 0
  for ours, our_share in @by_size {
    invariant added >= 0 and added + convolution(left, other.exact.top, sized(size)) == wanted.top
    invariant total.bounds(Ratio { ..wanted, top: added }, @plan.rounding)
    invariant every at: Powers { coefficient(left, at) <= coefficient(@exact.top, at) }
    invariant every kept, _ in @by_size {
      coefficient(left, sized(kept)) == if _rest.has(kept) { @exact.at(kept).top } else { 0 }
    }

    spec both = @exact.at(ours).times(other.exact.at(size - ours))
    proof one_size_is_taken_out(left, other.exact.top, ours, size)
    if ours <= size and other.by_size.get(size - ours) is some(their_share) {
      product = our_share.times(their_share, @plan.rounding)
      prove product.bounds(both, @plan.rounding)
      total = total.plus(product, @plan.rounding)
    } else {
      prove if @plan.rounding.is_up { both.top == 0 }
      proof bound_is_looser(
        total,
        Ratio { ..wanted, top: added },
        Ratio { ..wanted, top: added + both.top },
        @plan.rounding,
      )
    }

    spec added += both.top
    spec left = without(left, ours)
  }

  proof if @plan.rounding.is_up { nothing_else_adds(self, other, left, size) }
  proof bound_is_looser(total, Ratio { ..wanted, top: added }, wanted, @plan.rounding)
  total
}

// A bound from below may leave any sizes out. Where there are many, it keeps those that are as far
// through their range as the whole arrangement is through its own.
fn Shares.thinned(self, enough: Size) -> Shares {
  proved require not @plan.rounding.is_up
  claim result.is_for(@exact, @fewest, @most, @plan)

  if @size() <= enough { return self }

  aim = @fewest + Int(i128(@most - @fewest) * @plan.surplus / max(@plan.surplus + @plan.slack, 1))
  furthest = @by_size.map((size, _) => (size - aim).abs()).sorted()[enough]
  var by_size = copy @by_size
  by_size.retain((size, _) => (size - aim).abs() < furthest)
  Shares { by_size, fewest: @fewest, most: @most, plan: @plan, exact: @exact }
}

pub fn Shares.raised(self, exponent: Size) -> Shares {
  claim result.is_for(@exact.raised(exponent), @fewest * exponent, @most * exponent, @plan)
  decreases exponent

  proof fractions.powers_split_in_halves(@exact, exponent)
  found = if exponent == 0 {
    Shares.whole(nat(1), @plan)
  } else if exponent == 1 {
    copy self
  } else {
    half = @raised(exponent / 2)
    if exponent % 2 == 0 { half.times(half) } else { half.times(half.times(self)) }
  }

  found.restated(proof_only(@exact.raised(exponent)))
}

// It only changes how the exact polynomial is written.
pub fn Shares.restated(take self, exact: ProofOnly<Fraction>) -> Shares {
  proved require @exact.equals(exact)
  claim result.is_for(exact, (old self).fewest, (old self).most, (old self).plan)

  proof equal_fractions_have_equal_shares(@exact, exact)
  proof if @totals is some(totals) {
    equal_fractions_have_equal_totals(totals, @exact, exact, @plan.rounding)
  }

  prove every size: Size {
    if @plan.admits(size, @fewest, @most) {
      is_bound(@by_size.get(size), exact.at(size), @plan.rounding)
    }
  } by {
    equal_ratios(@by_size.get(size), @exact.at(size), exact.at(size), @plan.rounding)
  }

  Shares { ..self, exact }
}

// The claims are written in terms of these definitions, which are never compiled.

pub spec fn Shares.is_for(self, exact: Fraction, fewest: Int, most: Int, plan: Plan) -> Bool {
  @exact == exact and @fewest == fewest and @most == most and @plan == plan
}

spec fn is_bound(share: Rounded?, exact: Ratio, rounding: Rounding) -> Bool {
  if share is some(bound) { bound.bounds(exact, rounding) } else { rounding.allows(0, exact.top) }
}

spec fn is_admitted(size: Int, left: Shares, right: Shares) -> Bool {
  left.plan.coarse is none
    and left.most + right.most - left.plan.slack
      <= size
      <= left.fewest + right.fewest + left.plan.surplus
}
