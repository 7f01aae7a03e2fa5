// Counts a structure's arrangements in a number of colors, part by part.
//
// Counts add and multiply as their structures do, and each inner arrangement acts as a color of the
// outer structure. So no polynomial has to be multiplied out.

import big { Nat, power }
import ../arithmetic/numbers {
  binomial_is_large, divide_exactly, multiset_count, multisets, nat, power_is_large,
}
import ../polynomial/cycle_type { cycle_count, cycles_in }
import ../polynomial/polynomial { sum_at }
import ../specs/tree { Tree, more_colors_count_more }
import ../structure/listing { Listing }
import ../structure/structure { Structure }

pub fn count(structure: Structure, root: Size, colors: Nat) -> Nat {
  claim is_count_of(result, structure.tree_at(root), colors)

  var counts = Map<Size, Nat>()
  for visit in structure.visits(root) {
    invariant every at, count in counts { is_count_of(count, structure.tree_at(at), colors) }

    found = match structure.part(visit.at).step {
      :listed(listing) => average(listing, colors)
      :unordered(size) => multisets(size, colors)
      :sum(left, right) => counts[left].add(counts[right])
      :product(left, right) => counts[left].mul(counts[right])
      // allow(may-not-terminate): The outer part comes earlier in the list.
      :nest(outer, inner) => count(structure, outer, counts[inner])
    }

    prove is_count_of(found, structure.tree_at(visit.at), colors)
    counts[visit.at] = found
    for at in visit.finished { counts.swap_remove(at) }
  }

  counts[root]
}

// Spotting this saves working out a number that might not fit in memory, only to refuse it. It says
// whether the count is too large for an Int even with `spare` more bits.
pub fn plainly_overflows(structure: Structure, colors: Nat, spare: Size = 0) -> Bool {
  claim if result {
    structure.tree().count_in(colors.value()) >= (1 << 63) * power(2, spare)
  }

  counts = capped_counts(structure, structure.root, colors, spare)
  counts[structure.root] == least_too_large(spare)
}

pub fn least_too_large(spare: Size) -> Nat { Nat.from_u64(1 << 63).shl(spare) }

// The same as `count`, for each part that's visited, but none goes above the least that's too
// large.
pub fn capped_counts(structure: Structure, root: Size, colors: Nat, spare: Size) -> Map<Size, Nat> {
  claim every at, count in result {
    count.value() <= structure.tree_at(at).count_in(colors.value())
  }

  cap = least_too_large(spare)
  var counts = Map<Size, Nat>()
  for visit in structure.visits(root) {
    invariant every at, count in counts {
      count.value() <= structure.tree_at(at).count_in(colors.value())
    }

    found = match structure.part(visit.at).step {
      :listed(listing) => if has_many_cycles(listing, colors, spare) {
        cap
      } else {
        average(listing, colors)
      }
      :unordered(size) => if has_many_multisets(size, colors, spare) {
        cap
      } else {
        multisets(size, colors)
      }
      :sum(left, right) => counts[left].add(counts[right])
      :product(left, right) => counts[left].mul(counts[right])
      :nest(outer, inner) => {
        held = counts[inner]
        proof more_colors_count_more(
          structure.tree_at(outer),
          held.value(),
          structure.tree_at(inner).count_in(colors.value()),
        )

        // allow(may-not-terminate): The outer part comes earlier in the list.
        capped_counts(structure, outer, held, spare)[outer]
      }
    }

    prove found.value() <= structure.tree_at(visit.at).count_in(colors.value())
    counts[visit.at] = if found.compare(cap) > 0 { cap } else { found }
  }

  counts
}

// The colorings that a symmetry leaves unchanged, averaged over the symmetries.
fn average(listing: Listing, colors: Nat) -> Nat {
  claim is_count_of(result, :listed(listing), colors)

  divide_exactly(listing.unchanged_in(colors), listing.symmetry_count())
}

// A symmetry with c cycles adds at least 2^c, divided by the number of symmetries, to the count.
fn has_many_cycles(listing: Listing, colors: Nat, spare: Size) -> Bool {
  spec cap = (1 << 63) * power(2, spare)

  claim if result { Tree.listed(listing).count_in(colors.value()) >= cap }

  too_many = listing.symmetry_count().bit_length() + 63 + spare
  prove every term in listing.terms {
    if colors.value() >= 2 and cycles_in(term.key) >= too_many {
      sum_at(listing.terms, colors.value()) >= cap * listing.symmetries()
    }
  } by {
    power_is_large(colors.value(), cycles_in(term.key), too_many - 63)
    big.exponents_add(2, too_many - 63 - spare, spare)
  }

  proof big.at_most_quotient(
    cap,
    max(sum_at(listing.terms, colors.value()), 0),
    listing.symmetries(),
  )

  colors.compare(nat(2)) >= 0 and listing.terms.any(term => cycle_count(term.key) >= too_many)
}

fn has_many_multisets(size: Size, colors: Nat, spare: Size) -> Bool {
  claim if result {
    multiset_count(size, colors.value()) >= (1 << 63) * power(2, spare)
  }

  bits = 63 + spare
  if size < bits or colors.compare(nat(bits)) <= 0 { return false }
  proof binomial_is_large(size, colors.value() - 1, bits)
  proof power_is_large(2, bits, spare)
  true
}

spec fn is_count_of(count: Nat, tree: Tree, colors: Nat) -> Bool {
  count.value() == tree.count_in(colors.value()) and tree.is_whole_in(colors.value())
}
