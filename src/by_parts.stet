// Counts a structure's arrangements for up to three amounts, part by part.
//
// It's the same as counting in colors, but with a series in place of each number. A position is
// x + y + z, and the inner structure's series is what each position of an outer one holds.

import big { Nat }
import ./budget { Budget }
import ./cells { Bounds, Cell, cell }
import ./copies
import ./cycle_type { Cycles }
import ./listing { Listing }
import ./series { Series }
import ./structure { Structure }

// The amounts have to be sorted, and can't add up to more than the part's positions.
pub fn count(structure: Structure, root: Size, amounts: Cell, edit budget: Budget) -> Nat {
  bounds = Bounds { amounts, slack: structure.part(root).most - amounts.size() }
  substitute(structure, root, Series.position(), bounds, edit budget).at(amounts)
}

// Returns the series for a part, each of whose positions holds an arrangement from `held`.
fn substitute(
  structure: Structure,
  root: Size,
  held: Series,
  bounds: Bounds,
  edit budget: Budget,
) -> Series {
  var found = Map<Size, Series>()
  for visit in structure.visits(root) {
    part = structure.part(visit.at)
    found[visit.at] = match part.step {
      :listed(listing) => average(listing, held, bounds, edit budget)
      :unordered(size) => copies.in_a_group(held, size, bounds, edit budget)
      :sum(left, right) => found[left].plus(found[right], bounds)
      :product(left, right) => found[left].times(found[right], bounds, edit budget)
      // allow(may-not-terminate): The outer part comes earlier in the list.
      :nest(outer, inner) => substitute(structure, outer, found[inner], bounds, edit budget)
    }

    for at in visit.finished { found.swap_remove(at) }
  }

  found.swap_remove(root) else panic("the root is the last part to be visited")
}

// The arrangements that a symmetry leaves unchanged, averaged over the symmetries.
fn average(listing: Listing, held: Series, bounds: Bounds, edit budget: Budget) -> Series {
  var total = Series.zero(listing.size * held.most)
  for term in listing.terms {
    var unchanged = Series.constant(term.value)

    // Short cycles have the most cells, and the last product has the fewest to work out.
    for cycles in reverse term.key {
      unchanged =
        unchanged.times(unchanged_by(cycles, held, bounds, edit budget), bounds, edit budget)
    }

    total = total.plus(unchanged, bounds)
  }

  total.divided_by(listing.symmetry_count())
}

// The positions in each cycle all have to hold the same arrangement.
fn unchanged_by(cycles: Cycles, held: Series, bounds: Bounds, edit budget: Budget) -> Series {
  amounts = bounds.amounts
  share =
    cell(amounts.red / cycles.length, amounts.green / cycles.length, amounts.blue / cycles.length)
  copies.in_a_row(held, cycles.count, Bounds { ..bounds, amounts: share }, edit budget)
    .stretched(cycles.length, bounds)
}
