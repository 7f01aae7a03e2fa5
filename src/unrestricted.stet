// Counts a structure's arrangements in a number of colors, part by part.
//
// Counts add and multiply as their structures do, and each inner arrangement acts as a color of the
// outer structure. So no polynomial has to be multiplied out.

import big { Nat }
import ./cycle_type { cycle_count }
import ./numbers { divide_exactly, multisets, nat }
import ./polynomial { Terms, evaluate }
import ./structure { Structure }

pub fn count(structure: Structure, root: Size, colors: Nat) -> Nat {
  var counts = Map<Size, Nat>()
  for visit in structure.visits(root) {
    part = structure.part(visit.at)
    counts[visit.at] = match part.step {
      :listed(terms) => average(terms, colors)
      :unordered => multisets(part.most, colors)
      :sum(left, right) => counts[left].add(counts[right])
      :product(left, right) => counts[left].mul(counts[right])
      :nest(outer, inner) => count(structure, outer, counts[inner])
    }

    for at in visit.finished { counts.swap_remove(at) }
  }

  counts[root]
}

// Spotting this saves working out a number that might not fit in memory, only to refuse it.
pub fn overflows(structure: Structure, colors: Nat) -> Bool {
  capped_count(structure, structure.root, colors) == cap()
}

// The least count that doesn't fit in an Int.
fn cap() -> Nat { Nat.from_u64(1 << 63) }

// The same as `count`, but no part's count goes above the cap.
fn capped_count(structure: Structure, root: Size, colors: Nat) -> Nat {
  var counts = Map<Size, Nat>()
  for visit in structure.visits(root) {
    part = structure.part(visit.at)
    found = match part.step {
      :listed(terms) => if has_many_cycles(terms, colors) { cap() } else { average(terms, colors) }
      :unordered => if part.most >= 63 and colors.compare(nat(63)) > 0 {
        cap()
      } else {
        multisets(part.most, colors)
      }
      :sum(left, right) => counts[left].add(counts[right])
      :product(left, right) => counts[left].mul(counts[right])
      :nest(outer, inner) => capped_count(structure, outer, counts[inner])
    }

    counts[visit.at] = if found.compare(cap()) > 0 { cap() } else { found }
  }

  counts[root]
}

// The colorings that a symmetry leaves unchanged, averaged over the symmetries.
fn average(terms: Terms, colors: Nat) -> Nat {
  divide_exactly(evaluate(terms, colors), evaluate(terms, nat(1)))
}

// A symmetry with c cycles adds at least 2^c, divided by the number of symmetries, to the count.
fn has_many_cycles(terms: Terms, colors: Nat) -> Bool {
  too_many = evaluate(terms, nat(1)).bit_length() + 63
  colors.compare(nat(2)) >= 0 and terms.any(term => cycle_count(term.key) >= too_many)
}
