// Counts a structure's arrangements for up to three amounts, part by part.
//
// It's the same as counting in colors, but with a series in place of each number. A position is
// x + y + z, and the inner structure's series is what each position of an outer one holds.

part proofs/by_parts

import big { Nat, power }
import ../arithmetic/numbers { factorial }
import ../polynomial/cycle_type { CycleType, Cycles, cycles_in, lengths_in, positions_in }
import ../polynomial/polynomial { sum_with_amounts }
import ../polynomial/writing { written }
import ../polynomial/written_out { WrittenOut }
import ../specs/agreement { agree, multiples_agree, products_agree, rewritten }
import ../specs/colorings { colorings, one_of_three_colors }
import ../specs/formal_series {
  Item, Powers, Probe, are_same, coefficient, have_same_values, plus, raised, scaled, stretched,
  value,
}
import ../specs/reorderings
import ../specs/substitution {
  Point, cleared, monomial_on, substituted, substituted_value, unchanged,
}
import ../specs/tree { Tree }
import ../structure/listing { Listing }
import ../structure/structure { Structure, Visit }
import ../work/budget { Budget }
import ./bounds { Bounds, slacks_for }
import ./cells { Cell, cell }
import ./groups { in_a_group, is_group_of }
import ./powers { in_a_row }
import ./products { times }
import ./series { Series }

// The amounts can't add up to more than the part's positions.
pub fn count(structure: Structure, root: Size, amounts: Cell, edit budget: Budget) -> Nat {
  claim if succeeds and written(structure.tree_at(root)) is some(whole) {
    whole.evaluates_with([amounts.red, amounts.green, amounts.blue], result.value())
  }

  bounds = Bounds { amounts: amounts.sorted(), slack: structure.part(root).most - amounts.size() }
  position = Series.position()
  found = substitute(structure, root, position, bounds, edit budget)
  proof if written(structure.tree_at(root)) is some(whole) {
    coefficients_count_colorings(whole.terms(), position.formal(), amounts.powers())
    prove agreement.matters(amounts.powers(), found.most, bounds)
  }

  found.at(amounts)
}

// Returns the series for a part, each of whose positions holds an arrangement from `held`.
fn substitute(
  structure: Structure,
  root: Size,
  held: Series,
  bounds: Bounds,
  edit budget: Budget,
) -> Series {
  claim if succeeds { is_series_of(result, structure.tree_at(root), held, bounds) }

  visits = structure.visits(root)
  slacks = slacks_for(structure, visits, held.most, bounds.slack)
  var found = Map<Size, Series>()
  for visit in visits {
    invariant are_enough(found, structure, held, bounds.amounts, slacks)

    series = if slacks[visit.at] >= 0 {
      // allow(may-not-terminate): The outer part of a nest comes earlier in the list.
      series_for(
        structure,
        visit,
        edit found,
        slacks,
        held,
        Bounds { ..bounds, slack: slacks[visit.at] },
        edit budget,
      )
    } else {
      Series.zero(structure.part(visit.at).most * held.most)
    }

    found[visit.at] = series
    for at in visit.finished { found.swap_remove(at) }
  }

  check_slack(slacks[root], bounds.slack)
  found.swap_remove(root) else panic("the root is the last part to be visited")
}

fn series_for(
  structure: Structure,
  visit: Visit,
  edit found: Map<Size, Series>,
  slacks: Map<Size, Int>,
  held: Series,
  bounds: Bounds,
  edit budget: Budget,
) -> Series {
  proved require are_enough(found, structure, held, bounds.amounts, slacks)
  claim if succeeds {
    is_series_of(result, structure.tree_at(visit.at), held, bounds)
  }

  claim are_enough(found, structure, held, bounds.amounts, slacks)

  match structure.part(visit.at).step {
    :listed(listing) => average(listing, held, bounds, edit budget)
    :unordered(size) => {
      group = in_a_group(held, size, bounds, edit budget)
      proof group_is_right(group, size, held, bounds)
      group
    }
    :sum(left, right) => {
      most = max(found[left].most, found[right].most)
      check_slack(slacks[left], bounds.slack - (most - found[left].most))
      check_slack(slacks[right], bounds.slack - (most - found[right].most))
      spec ours = found[left]
      spec theirs = found[right]
      proof side_is_enough(ours, structure.tree_at(left), held, slacks[left], most, bounds)
      proof side_is_enough(theirs, structure.tree_at(right), held, slacks[right], most, bounds)

      (larger, smaller) = visit.take_sides(left, right, edit found, series => series.ways.size)
      var sum = larger
      sum.add(smaller)
      proof sum_is_right(
        sum,
        ours,
        theirs,
        structure.tree_at(left),
        structure.tree_at(right),
        held,
        bounds,
      )
      sum
    }
    :product(left, right) => {
      check_slack(min(slacks[left], slacks[right]), bounds.slack)
      product = times(found[left], found[right], bounds, edit budget)
      proof product_is_right(
        product,
        found[left],
        found[right],
        structure.tree_at(left),
        structure.tree_at(right),
        held,
        bounds,
      )
      product
    }
    :nest(outer, inner) => {
      check_slack(slacks[inner], bounds.slack)
      nested = substitute(structure, outer, found[inner], bounds, edit budget)
      proof nest_is_right(
        nested,
        found[inner],
        structure.tree_at(outer),
        structure.tree_at(inner),
        held,
        bounds,
      )
      nested
    }
  }
}

// The slacks aren't proved, so each is checked where it's relied on.
fn check_slack(given: Int, needed: Int) {
  claim given >= needed

  if given < needed { panic("a part was given too little slack") }
}

// The arrangements that a symmetry leaves unchanged, averaged over the symmetries.
fn average(listing: Listing, held: Series, bounds: Bounds, edit budget: Budget) -> Series {
  claim if succeeds { is_series_of(result, :listed(listing), held, bounds) }

  var total = Series.zero(listing.size * held.most)
  proof unfold cleared(listing.terms[..0], held.formal(), 1, 0)
  for at, term in listing.terms {
    invariant total.most == listing.size * held.most

    // The total is the terms so far, with what's held put for each variable.
    invariant total.stands_for(substituted(listing.terms[..at], held.formal()), bounds)

    unchanged = unchanged_by(term.key, term.value, held, bounds, edit budget)
    proof one_more_term(total, unchanged, listing.terms[..at + 1], held.formal(), bounds)
    total.add(unchanged)
  }

  mean = total.divided_by(listing.symmetry_count())
  proof average_is_right(mean, listing, held, bounds)
  mean
}

// The positions in each cycle all have to hold the same arrangement.
fn unchanged_by(
  cycle_type: [Cycles],
  symmetries: Nat,
  held: Series,
  bounds: Bounds,
  edit budget: Budget,
) -> Series {
  claim if succeeds {
    is_term(result, cycle_type, symmetries.value(), held, bounds)
  }

  var product = Series.constant(symmetries)
  proof formal_series.same_values_same_coefficients(
    formal_series.constant(symmetries.value()),
    term_of(cycle_type[cycle_type.size..], symmetries.value(), held.formal()),
  )

  // Short cycles have the most cells, and the last product has the fewest to work out.
  for at, cycles in reverse cycle_type {
    // The product is the term for the longer cycles.
    invariant is_term(product, cycle_type[at..], symmetries.value(), held, bounds)

    share = Bounds { ..bounds, amounts: bounds.amounts.shrunk(cycles.length) }
    one_of_each = in_a_row(held, cycles.count, share, edit budget)
    alike = one_of_each.stretched(cycles.length, bounds)
    proof {
      agreement.stretches_agree(
        one_of_each.formal(),
        raised(held.formal(), cycles.count),
        cycles.length,
        one_of_each.most,
        share,
        bounds,
      )
      more_cycles(product, alike, cycle_type[at..], symmetries.value(), held, bounds)
    }

    product = times(product, alike, bounds, edit budget)
  }

  product
}
