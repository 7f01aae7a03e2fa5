// Counts the arrangements with up to three amounts that a renaming leaves unchanged, part by part.
//
// The renaming takes two or three colors around in one cycle, and leaves any other alone. What it
// leaves unchanged has equally much of each color that moves, so only their total is tracked.

import big { Nat }
import ./budget { Budget }
import ./by_parts { slacks_for }
import ./cycle_type { Positive }
import ./listing { Listing }
import ./numbers { multisets, nat }
import ./splits { Limits, Split, Splits }
import ./structure { Structure, Visit }

// `colors` is how many the renaming moves. The split can't have more than the part's positions.
pub fn unchanged(
  structure: Structure,
  root: Size,
  colors: Positive,
  whole: Split,
  edit budget: Budget,
) -> Nat {
  limits = Limits { whole, slack: structure.part(root).most - whole.moving - whole.staying }
  found = substitute(structure, root, position(colors), limits, edit budget)
  found.unchanged.ways.get(whole) else Nat.zero()
}

// A part's arrangements that the renaming leaves `unchanged`, and `all` of them. It takes `colors`
// repeats to bring the others back.
data Arrangements { unchanged: Splits, all: Splits, colors: Positive }

fn position(colors: Positive) -> Arrangements {
  var unchanged = Splits.zero(1)
  unchanged.add_at(Split { moving: 0, staying: 1 }, nat(1))
  var all = copy unchanged
  all.add_at(Split { moving: 1, staying: 0 }, nat(colors))
  Arrangements { unchanged, all, colors }
}

fn Arrangements.size(self) -> Int { @unchanged.ways.size + @all.ways.size }

// What a cycle of positions may hold, if the renaming is used `repeats` times from one to the next.
fn Arrangements.around(self, length: Positive, repeats: Positive, limits: Limits) -> Splits {
  comes_back = if length * repeats % @colors == 0 { @all } else { @unchanged }
  comes_back.stretched(length, limits)
}

// Returns the arrangements of a part, each of whose positions holds one from `held`.
fn substitute(
  structure: Structure,
  root: Size,
  held: Arrangements,
  limits: Limits,
  edit budget: Budget,
) -> Arrangements {
  visits = structure.visits(root)
  slacks = slacks_for(structure, visits, held.all.most, limits.slack)
  var found = Map<Size, Arrangements>()
  for visit in visits {
    arrangements = if slacks[visit.at] >= 0 {
      // allow(may-not-terminate): The outer part of a nest comes earlier in the list.
      arrangements_for(
        structure,
        visit,
        edit found,
        held,
        Limits { ..limits, slack: slacks[visit.at] },
        edit budget,
      )
    } else {
      nothing = Splits.zero(structure.part(visit.at).most * held.all.most)
      Arrangements { unchanged: nothing, all: nothing, colors: held.colors }
    }

    found[visit.at] = arrangements
    for at in visit.finished { found.swap_remove(at) }
  }

  found.swap_remove(root) else panic("the root is the last part to be visited")
}

fn arrangements_for(
  structure: Structure,
  visit: Visit,
  edit found: Map<Size, Arrangements>,
  held: Arrangements,
  limits: Limits,
  edit budget: Budget,
) -> Arrangements {
  // An arrangement that the renaming changes only comes with a copy for each of its repeats.
  colors = held.colors
  share = limits.shrunk(colors)
  match structure.part(visit.at).step {
    :listed(listing) => Arrangements {
      unchanged: average(listing, held, 1, limits, edit budget),
      all: average(listing, held, colors, share, edit budget),
      colors,
    }
    :unordered(size) => Arrangements {
      unchanged: in_a_group(size, held, 1, limits, edit budget),
      all: in_a_group(size, held, colors, share, edit budget),
      colors,
    }
    :sum(left, right) => {
      // A long sum is built up in place, and isn't copied for each alternative.
      (larger, smaller) = if found[left].size() > found[right].size() {
        (left, right)
      } else {
        (right, left)
      }

      added = copy found[smaller]
      var sum = if visit.finished.has(larger) and found.swap_remove(larger) is some(finished) {
        finished
      } else {
        copy found[larger]
      }

      sum.unchanged.add(added.unchanged)
      sum.all.add(added.all)
      sum
    }
    :product(left, right) => Arrangements {
      unchanged: found[left].unchanged.times(found[right].unchanged, limits, edit budget),
      all: found[left].all.times(found[right].all, share, edit budget),
      colors,
    }
    :nest(outer, inner) => substitute(structure, outer, found[inner], limits, edit budget)
  }
}

fn average(
  listing: Listing,
  held: Arrangements,
  repeats: Positive,
  limits: Limits,
  edit budget: Budget,
) -> Splits {
  var total = Splits.zero(listing.size * held.all.most)
  for term in listing.terms {
    var product = Splits.constant(term.value)
    for cycles in reverse term.key {
      alike = held.around(cycles.length, repeats, limits).raised(cycles.count, limits, edit budget)
      product = product.times(alike, limits, edit budget)
    }

    total.add(product)
  }

  total.divided_by(listing.symmetry_count())
}

// This is Newton's identity. The cycle that holds the first copy may have any length, and the other
// copies are a smaller group.
fn in_a_group(
  count: Size,
  held: Arrangements,
  repeats: Positive,
  limits: Limits,
  edit budget: Budget,
) -> Splits {
  if held == position(held.colors) {
    return of_positions(count, held.colors, repeats, limits, edit budget)
  }

  var cycles = List<Splits>(), groups: List<Splits> = [Splits.constant(nat(1))]
  for size in 1..=count {
    cycles.push(held.around(size, repeats, limits))
    var total = Splits.zero(size * held.all.most)
    for at, cycle in cycles {
      total.add_product(cycle, groups[size - 1 - at], limits, edit budget)
    }

    groups.push(total.divided_by(nat(size)))
  }

  groups[count]
}

// A group of single positions is unchanged if the colors that move share theirs equally.
fn of_positions(
  count: Size,
  colors: Positive,
  repeats: Positive,
  limits: Limits,
  edit budget: Budget,
) -> Splits {
  var group = Splits.zero(count)
  for moving in max(count - limits.whole.staying, 0)..=min(count, limits.whole.moving) {
    budget.spend(1.0)
    ways = if repeats == colors {
      multisets(moving, nat(colors))
    } else {
      nat(Int(moving % colors == 0))
    }

    group.add_at(Split { moving, staying: count - moving }, ways)
  }

  group
}
