// Says whether a structure's colorings, divided by its symmetries, are too many for an Int.

import big { Nat }
import ../arithmetic/numbers { binomial, factorial, falling, nat, total_of }
import ../polynomial/cycle_type {
  Positive, copies_of, cycle_count, longer_cycles_have_more_positions,
}
import ../specs/colorings { colorings, last_color_chooses }
import ../specs/exact_quotient {
  moving_adds_nothing, only_one_reordering_counts, quotient, reordered, share_of, terms_on, unmoved,
  whole_has_the_same_share, with_last_moved,
}
import ../specs/fractions { Fraction }
import ../specs/tree { Tree }
import ../structure/alternatives { Additive }
import ../structure/listing { Listing }
import ../structure/structure { Structure, Visit }
import ./rounded { Ratio, Rounded, Rounding, bound_is_looser, exactly, falling_product, whole }
import ./shares { Plan, Shares }
import ./tightening { Quotient }

// The quotient is also divided by `renamings`.
pub fn plainly_overflows(structure: Structure, amounts: [Int], renamings: Nat) -> Bool {
  spec exact = quotient(structure.tree(), amounts)

  proved require renamings.value() > 0, every amount in amounts { amount >= 0 }
  claim if result {
    exact.top > ((1 << 63) - 1) * renamings.value() * exact.bottom
  }

  claim if not result { exact.top < (1 << 63) * renamings.value() * exact.bottom }

  size = total_of(amounts) else return false
  if not structure.part(structure.root).can_fill(size) { return false }

  // The weight 1 suits amounts that are nearly all one color, and the number of colors suits any
  // others.
  weights: [Positive; 2] = [1, max(amounts.count(amount => amount > 0), 1)]
  tightening.plainly_overflows(
    ColoringsOverSymmetries { structure, amounts, size },
    renamings,
    weights,
  )
}

type ColoringsOverSymmetries { structure: read Structure, amounts: [Int], size: Size }
  claim @size == @amounts.sum() and every amount in @amounts { amount >= 0 }

ColoringsOverSymmetries is Quotient {
  spec fn exact(self) -> Ratio { quotient(@structure.tree(), @amounts) }

  fn bound(self, rounding: Rounding, coarse: Positive?) -> Rounded {
    claim result.bounds(quotient(@structure.tree(), @amounts), rounding)

    share = alternatives.add_up(@structure, ShareOfSize { size: @size, rounding, coarse })
    all_colorings(@amounts, rounding).times(share, rounding)
  }
}

// Each color chooses its positions from among those that it and the earlier colors have.
fn all_colorings(amounts: [Int], rounding: Rounding) -> Rounded {
  proved require every amount in amounts { amount >= 0 }
  claim result.bounds(whole(colorings(copies_of(1, amounts.sum()), amounts)), rounding)

  var ways = exactly(nat(1)), size: Size = 0
  for at, amount in amounts {
    invariant size == amounts[..at].sum()
    invariant ways.bounds(whole(colorings(copies_of(1, size), amounts[..at])), rounding)

    proof last_color_chooses(amounts[..at], amount)
    size += amount
    ways = ways.times(choices(size, amount, rounding), rounding)
  }

  ways
}

fn choices(total: Size, chosen: Size, rounding: Rounding) -> Rounded {
  proved require chosen <= total
  claim result.bounds(whole(binomial(total, chosen)), rounding)

  fewer = min(chosen, total - chosen)
  orders = falling_product(fewer, fewer, rounding.opposite())
  bound = falling_product(total, fewer, rounding).times(orders.inverse(rounding), rounding)
  proof {
    numbers.binomial_is_symmetric(total, chosen)
    numbers.binomial_from_factorials(total, fewer)
    exact = Ratio { top: falling(total, fewer), bottom: falling(fewer, fewer) }
    bound_is_looser(bound, exact, whole(binomial(total, chosen)), rounding)
  }

  bound
}

// Asks for a bound on one over the symmetries, added up over the alternatives of this size.
data ShareOfSize { size: Size, rounding: Rounding, coarse: Positive? }

ShareOfSize is Additive {
  Answer = Rounded

  spec fn is_answer(self, answer: Rounded, tree: Tree) -> Bool {
    answer.bounds(share_of(tree, @size), @rounding)
  }

  fn positions(self) -> Size { @size }

  fn zero(self) -> Rounded { rounded.zero() }

  fn plus(self, left: Rounded, right: Rounded) -> Rounded {
    claim every a: Ratio {
      every b: Ratio {
        if left.bounds(a, @rounding) and right.bounds(b, @rounding) {
          result.bounds(a.plus(b), @rounding)
        }
      }
    } by {
      rounded.over_one_bottom(left, a, right, b, @rounding)
    }

    left.plus(right, @rounding)
  }

  fn answer_for(self, structure: Structure, part: Size) -> Rounded {
    spec tree = structure.tree_at(part)

    claim if tree.can_all_fill(@size) { result.bounds(share_of(tree, @size), @rounding) }

    (fewest, most) = (structure.part(part).fewest, structure.part(part).most)
    plan = Plan {
      slack: most - @size,
      surplus: @size - fewest,
      rounding: @rounding,
      coarse: @coarse,
    }

    all = substitute(structure, part, Shares.position(plan)).at(@size)
    proof if tree.can_all_fill(@size) {
      whole_has_the_same_share(tree, @size)
      bound_is_looser(
        all,
        unmoved(tree, Fraction.position()).at(@size),
        share_of(tree, @size),
        @rounding,
      )
    }

    all
  }
}

// Returns the shares of a part, each of whose positions holds something with the shares in `held`.
pub fn substitute(structure: Structure, root: Size, held: Shares) -> Shares {
  claim are_shares_of(result, structure.tree_at(root), held)

  var found = Map<Size, Shares>()
  for visit in structure.visits(root) {
    invariant every at, shares in found { are_shares_of(shares, structure.tree_at(at), held) }

    shares = match structure.part(visit.at).step {
      :listed(listing) => average(listing, held)
      :unordered(size) => in_a_group(size, held)
      :sum(left, right) => {
        spec before = found
        sum = sum_of(left, right, visit, edit found)
        prove are_shares_of(before[left], structure.tree_at(left), held)
          and are_shares_of(before[right], structure.tree_at(right), held)
        prove are_shares_of(sum, :sum(structure.tree_at(left), structure.tree_at(right)), held)
        sum
      }
      :product(left, right) => {
        product = found[left].times(found[right])
        prove are_shares_of(found[left], structure.tree_at(left), held)
          and are_shares_of(found[right], structure.tree_at(right), held)
        prove are_shares_of(
          product,
          :product(structure.tree_at(left), structure.tree_at(right)),
          held,
        )
        product
      }
      :nest(outer, inner) => {
        // allow(may-not-terminate): The outer part comes earlier in the list.
        nested = substitute(structure, outer, found[inner])
        prove are_shares_of(found[inner], structure.tree_at(inner), held)
        prove are_shares_of(nested, :nest(structure.tree_at(outer), structure.tree_at(inner)), held)
        nested
      }
    }

    prove are_shares_of(shares, structure.tree_at(visit.at), held)
    found[visit.at] = shares
    for at in visit.finished { found.swap_remove(at) }
  }

  found.swap_remove(root) else panic("the root is the last part to be visited")
}

fn sum_of(left: Size, right: Size, visit: Visit, edit found: Map<Size, Shares>) -> Shares {
  spec ours = (old found)[left]
  spec theirs = (old found)[right]

  proved require every _, a in found {
    every _, b in found { a.plan == b.plan }
  }

  claim (old found).has(left) and (old found).has(right)
  claim result.is_for(
    ours.exact.plus(theirs.exact),
    min(ours.fewest, theirs.fewest),
    max(ours.most, theirs.most),
    ours.plan,
  )
  claim every at, shares in found { identical((old found).get(at), some(shares)) }

  (larger, smaller) = visit.take_sides(left, right, edit found, shares => shares.size())
  larger.plus(smaller).restated(proof_only(ours.exact.plus(theirs.exact)))
}

fn average(listing: Listing, held: Shares) -> Shares {
  claim are_shares_of(result, :listed(listing), held)

  var total = Shares.zero(listing.size * held.fewest, listing.size * held.most, held.plan)
  for at, term in listing.terms {
    invariant total.is_for(
      terms_on(listing.terms[..at], held.exact),
      listing.size * held.fewest,
      listing.size * held.most,
      held.plan,
    )

    fixed = term.key.sum(cycles => if cycles.length == 1 { cycles.count } else { 0 })
    longer = cycle_count(term.key) - fixed
    proof longer_cycles_have_more_positions(term.key)
    if longer > 0 and held.fewest > 0 {
      proof moving_adds_nothing(total.exact, term.key, term.value, held.exact)
      total = total.restated(proof_only(terms_on(listing.terms[..at + 1], held.exact)))
    } else {
      weight = Shares.whole(term.value, held.plan)
      total = total.plus(weight.times(held.raised(fixed)).times(held.empty().raised(longer)))
    }
  }

  divided(total, exactly(listing.symmetry_count()), proof_only(whole(listing.symmetries())))
}

fn in_a_group(size: Size, held: Shares) -> Shares {
  claim are_shares_of(result, :unordered(size), held)

  var rounding = held.plan.rounding.opposite()
  sum = if held.fewest > 0 {
    proof only_one_reordering_counts(size, held.exact)
    held.raised(size).restated(proof_only(reordered(size, held.exact)))
  } else {
    // This takes a step for each copy anyway, so the symmetries may as well be counted closely.
    rounding.effort += nat(size).bit_length() / 2
    with_empty_copies(size, held)
  }

  divided(sum, falling_product(size, size, rounding), proof_only(whole(factorial(size))))
}

fn with_empty_copies(size: Size, held: Shares) -> Shares {
  proved require held.fewest == 0
  claim result.is_for(reordered(size, held.exact), 0, size * held.most, held.plan)

  var all = Shares.whole(nat(1), held.plan), moved = Shares.zero(0, 0, held.plan)
  for done in 0..size {
    invariant all.is_for(reordered(done, held.exact), 0, done * held.most, held.plan)
    invariant moved.is_for(with_last_moved(done + 1, held.exact), 0, moved.most, held.plan)
      and moved.most <= (done + 1) * held.most

    next = held.times(all).plus(moved)
    moved = Shares.whole(nat(done + 1), held.plan).times(held.empty().times(all).plus(moved))
    all = next
  }

  all
}

// The number of symmetries has to be rounded the opposite way.
fn divided(sum: Shares, symmetries: Rounded, exact: ProofOnly<Ratio>) -> Shares {
  proved require exact.top >= 1,
    exact.bottom == 1,
    symmetries.bounds(exact, sum.plan.rounding.opposite())
  claim result.is_for(sum.exact.over(exact.top), sum.fewest, sum.most, sum.plan)

  part = symmetries.inverse(sum.plan.rounding)
  sum.times(Shares.constant(part, proof_only(Ratio { top: 1, bottom: exact.top }), sum.plan))
}

spec fn are_shares_of(shares: Shares, tree: Tree, held: Shares) -> Bool {
  shares.is_for(
    unmoved(tree, held.exact),
    tree.fewest() * held.fewest,
    tree.positions() * held.most,
    held.plan,
  )
}
