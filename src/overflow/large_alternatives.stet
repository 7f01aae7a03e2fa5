// Spots when a structure has very many arrangements with at least some number of positions.
//
// A sum may have any number of smaller ones, which have no room for every color. So a large count
// for the whole structure isn't enough to go by.

import big { Nat, power }
import ../arithmetic/numbers { nat }
import ../questions/unrestricted { capped_counts, least_too_large }
import ../structure/structure { Structure }

// Says whether the arrangements with at least this many positions are plainly too many for an Int,
// even with `spare` more bits. It looks for a part that has so many by itself, when the others are
// as large as they can be.
pub fn plainly_overflows(
  structure: Structure,
  root: Size,
  colors: Nat,
  positions: Int,
  spare: Size,
) -> Bool {
  claim if result {
    structure.tree_at(root).count_in(colors.value()) >= (1 << 63) * power(2, spare)
  }

  counts = capped_counts(structure, root, colors, spare)
  cap = least_too_large(spare)
  if counts[root] != cap { return false }

  // The positions that a part has to have, for the whole to have enough.
  var needs = Map.of_pairs([(root, positions)])
  for visit in reverse structure.visits(root) {
    need = needs.get(visit.at) else continue
    part = structure.part(visit.at)
    if counts[visit.at] != cap or part.most < need { continue }
    if part.fewest >= need { return true }

    match part.step {
      :listed(_) | :unordered(_) => panic("a shape has only one size")
      :sum(left, right) => {
        lower(edit needs, left, need)
        lower(edit needs, right, need)
      }
      :product(left, right) => {
        lower(edit needs, left, need - structure.part(right).most)
        lower(edit needs, right, need - structure.part(left).most)
      }
      :nest(outer, inner) => {
        largest = structure.part(inner).most
        copies = need.ceil_div(largest)

        // allow(may-not-terminate): The outer part comes earlier in the list.
        if holder_plainly_overflows(structure, outer, counts[inner], copies, spare) { return true }
        lower(edit needs, inner, need - (part.most - largest))
      }
    }
  }

  false
}

fn lower(edit needs: Map<Size, Int>, at: Size, need: Int) {
  needs[at] = min(need, needs.get(at) else need)
}

// The same for the outer part of a nest, whose positions each hold one of `kinds` things. At least
// `copies` of them have to hold the largest.
//
// Take a few kinds that include the largest. With `copies` positions for each, the commonest kind
// is held often enough, and it's the largest as often as it's any other.
fn holder_plainly_overflows(
  structure: Structure,
  outer: Size,
  kinds: Nat,
  copies: Int,
  spare: Size,
) -> Bool {
  // Even an unordered group overflows with as many kinds as there are bits. Any more would only ask
  // for more positions.
  most = min(structure.part(outer).most / copies, 63 + spare)
  few = min(kinds.to_integer().to_int() else most, most)
  plainly_overflows(structure, outer, nat(few), few * copies, spare + nat(few).bit_length())
}
