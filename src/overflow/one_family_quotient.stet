// Says whether the ways to split a structure's positions into unnamed kinds, divided by its
// symmetries, are too many for an Int. It's the counterpart of amounts_quotient.stet.

import big { Nat }
import ../arithmetic/numbers { nat }
import ../polynomial/cycle_type { Positive }
import ../specs/exact_quotient { unmoved }
import ../specs/fractions { Fraction }
import ../specs/tree { Tree }
import ../structure/structure { Structure }
import ./amounts_quotient { substitute }
import ./rounded { Ratio, Rounded, Rounding, exactly, whole }
import ./shares { Plan, Shares }
import ./tightening { Quotient }

pub fn plainly_overflows(structure: Structure, kinds: Positive) -> Bool {
  spec exact = quotient_for(structure.tree(), kinds)

  proved require kinds <= structure.tree().positions()
  claim if result { exact.top > ((1 << 63) - 1) * exact.bottom }
  claim if not result { exact.top < (1 << 63) * exact.bottom }

  splits = ways_to_split(structure.positions(), kinds)
  tightening.plainly_overflows(SplitsOverSymmetries { structure, splits, kinds }, nat(1), [kinds])
}

// `splits` has the ways to split each number of positions, from `kinds` on.
type SplitsOverSymmetries { structure: read Structure, splits: [Nat], kinds: Positive }
  claim @splits.size == @structure.tree().positions() - @kinds + 1 and are_splits(@splits, @kinds)

SplitsOverSymmetries is Quotient {
  spec fn exact(self) -> Ratio { quotient_for(@structure.tree(), @kinds) }

  fn bound(self, rounding: Rounding, coarse: Positive?) -> Rounded {
    claim result.bounds(quotient_for(@structure.tree(), @kinds), rounding)

    bound_for(@structure, @splits, @kinds, rounding, coarse)
  }
}

fn bound_for(
  structure: Structure,
  splits: [Nat],
  kinds: Positive,
  rounding: Rounding,
  coarse: Positive?,
) -> Rounded {
  spec exact = unmoved(structure.tree(), Fraction.position())

  proved require splits.size == structure.tree().positions() - kinds + 1, are_splits(splits, kinds)
  claim result.bounds(quotient_for(structure.tree(), kinds), rounding)

  all = structure.part(structure.root)
  plan = Plan { slack: all.most - kinds, surplus: all.most - all.fewest, rounding, coarse }
  shares = substitute(structure, structure.root, Shares.position(plan))
  var total = rounded.zero()
  for spare, ways in splits {
    invariant total.bounds(quotient_below(exact, kinds + spare, kinds), rounding)

    added = exactly(ways).times(shares.at(kinds + spare), rounding)
    prove added.bounds(whole(ways.value()).times(exact.at(kinds + spare)), rounding)
    total = total.plus(added, rounding)
  }

  total
}

// Returns the ways to split each number of things, from `kinds` to `most`, into that many kinds.
fn ways_to_split(most: Size, kinds: Positive) -> List<Nat> {
  proved require kinds <= most
  claim result.size == most - kinds + 1 and are_splits(result, kinds)

  // `ways[k]` is for k kinds, and `spare` more things than that.
  var ways = List.filled(kinds + 1, nat(1)), splits: List<Nat> = [nat(1)]
  for spare in 1..most - kinds + 1 {
    invariant ways.size == kinds + 1 and splits.size == spare and are_splits(splits, kinds)
    invariant every k in 0..kinds + 1 { ways[k].value() == stirling(k + spare - 1, k) }

    ways[0] = Nat.zero()
    for next in 1..kinds + 1 {
      invariant every k in 0..kinds + 1 {
        ways[k].value() == stirling(if k < next { k + spare } else { k + spare - 1 }, k)
      }

      ways[next] = ways[next].mul(nat(next)).add(ways[next - 1])
    }

    splits.push(ways[kinds])
  }

  splits
}

// The claims are written in terms of these definitions, which are never compiled.

// The ways to split things into kinds. The last thing joins one of the kinds, or is one by itself.
spec fn stirling(things: Int, kinds: Int) -> Int {
  claim result >= 0
  decreases things

  if things == kinds { return 1 }
  if not 0 < kinds < things { return 0 }
  kinds * stirling(things - 1, kinds) + stirling(things - 1, kinds - 1)
}

spec fn are_splits(splits: [Nat], kinds: Int) -> Bool {
  every spare, ways in splits { ways.value() == stirling(kinds + spare, kinds) }
}

// The ways to split the positions, divided by the symmetries, added up over the alternatives.
pub spec fn quotient_for(tree: Tree, kinds: Int) -> Ratio {
  quotient_below(unmoved(tree, Fraction.position()), tree.positions() + 1, kinds)
}

// The same for the alternatives that have fewer than `limit` positions.
spec fn quotient_below(shares: Fraction, limit: Int, kinds: Int) -> Ratio {
  claim result.bottom == shares.bottom
  decreases limit - kinds

  if limit <= kinds { return Ratio { top: 0, bottom: shares.bottom } }
  smaller = quotient_below(shares, limit - 1, kinds)
  Ratio { ..smaller, top: smaller.top + stirling(limit - 1, kinds) * shares.at(limit - 1).top }
}
