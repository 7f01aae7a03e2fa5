// Counts the arrangements with up to three amounts that a renaming leaves unchanged, part by part.
//
// The renaming takes two or three colors around in one cycle, and leaves any other alone. What it
// leaves unchanged has equally much of each color that moves, so only their total is tracked.

import big { Nat }
import ../arithmetic/numbers { nat }
import ../polynomial/cycle_type { Positive }
import ../structure/listing { Listing }
import ../structure/structure { Structure, Visit }
import ../work/budget { Budget }
import ./bounds { Bounds, slacks_for }
import ./splits { Split, Splits }
import ./trades_in_groups { in_a_group }

// `colors` is how many the renaming moves. The split can't have more than the part's positions.
pub fn unchanged(
  structure: Structure,
  root: Size,
  colors: Positive,
  whole: Split,
  edit budget: Budget,
) -> Nat {
  bounds = Bounds { amounts: whole, slack: structure.part(root).most - whole.size() }
  found = substitute(structure, root, position(colors), bounds, edit budget)
  found.unchanged.at(whole)
}

// A part's arrangements that the renaming leaves `unchanged`, and `all` of them. It takes `colors`
// repeats to bring the others back.
pub data Arrangements { unchanged: Splits, all: Splits, colors: Positive }

pub fn position(colors: Positive) -> Arrangements {
  var unchanged = Splits.zero(1)
  unchanged.add_at(Split { moving: 0, staying: 1 }, nat(1))
  var all = copy unchanged
  all.add_at(Split { moving: 1, staying: 0 }, nat(colors))
  Arrangements { unchanged, all, colors }
}

pub fn Arrangements.size(self) -> Int { @unchanged.ways.size + @all.ways.size }

pub fn Arrangements.sizes(self) -> Set<Int> { @unchanged.sizes().union(@all.sizes()) }

// How many of the largest have no color that moves.
pub fn Arrangements.plain_ways(self) -> Nat {
  @unchanged.at(Split { moving: 0, staying: @all.most })
}

pub fn Arrangements.with_splits(self, is_kept: fn(Split) -> Bool) -> Arrangements {
  var kept = copy self
  kept.unchanged.ways.retain((split, _) => is_kept(split))
  kept.all.ways.retain((split, _) => is_kept(split))
  kept
}

// The same for the renaming that comes of using this one once, or once for each of its colors.
pub fn Arrangements.repeated(self, repeats: Positive) -> Arrangements {
  if repeats == 1 { self } else { Arrangements { unchanged: @all, all: @all, colors: 1 } }
}

// What the first position in a cycle may hold, if each of the others holds that renamed again.
pub fn Arrangements.around(self, length: Positive) -> read Splits {
  if length % @colors == 0 { @all } else { @unchanged }
}

// Returns the arrangements of a part, each of whose positions holds one from `held`.
fn substitute(
  structure: Structure,
  root: Size,
  held: Arrangements,
  bounds: Bounds<Split>,
  edit budget: Budget,
) -> Arrangements {
  visits = structure.visits(root)
  slacks = slacks_for(structure, visits, held.all.most, bounds.slack)
  var found = Map<Size, Arrangements>()
  for visit in visits {
    arrangements = if slacks[visit.at] >= 0 {
      // allow(may-not-terminate): The outer part of a nest comes earlier in the list.
      arrangements_for(
        structure,
        visit,
        edit found,
        held,
        Bounds { ..bounds, slack: slacks[visit.at] },
        edit budget,
      )
    } else {
      nothing = Splits.zero(structure.part(visit.at).most * held.all.most)
      Arrangements { unchanged: nothing, all: nothing, colors: held.colors }
    }

    found[visit.at] = arrangements
    for at in visit.finished { found.swap_remove(at) }
  }

  found.swap_remove(root) else panic("the root is the last part to be visited")
}

fn arrangements_for(
  structure: Structure,
  visit: Visit,
  edit found: Map<Size, Arrangements>,
  held: Arrangements,
  bounds: Bounds<Split>,
  edit budget: Budget,
) -> Arrangements {
  // An arrangement that the renaming changes only comes with a copy for each of its repeats.
  colors = held.colors
  share = bounds.shrunk(colors)
  match structure.part(visit.at).step {
    :listed(listing) => Arrangements {
      unchanged: average(listing, held, 1, bounds, edit budget),
      all: average(listing, held, colors, share, edit budget),
      colors,
    }
    :unordered(size) => Arrangements {
      unchanged: in_a_group(size, held, 1, bounds, edit budget),
      all: in_a_group(size, held, colors, share, edit budget),
      colors,
    }
    :sum(left, right) => {
      (larger, smaller) = visit.take_sides(left, right, edit found, side => side.size())
      var sum = larger
      sum.unchanged.add(smaller.unchanged)
      sum.all.add(smaller.all)
      sum
    }
    :product(left, right) => Arrangements {
      unchanged: found[left].unchanged.times(found[right].unchanged, bounds, edit budget),
      all: found[left].all.times(found[right].all, share, edit budget),
      colors,
    }
    :nest(outer, inner) => substitute(structure, outer, found[inner], bounds, edit budget)
  }
}

fn average(
  listing: Listing,
  held: Arrangements,
  repeats: Positive,
  bounds: Bounds<Split>,
  edit budget: Budget,
) -> Splits {
  each_copy = held.repeated(repeats)
  var total = Splits.zero(listing.size * held.all.most)
  for term in listing.terms {
    var product = Splits.constant(term.value)
    for cycles in reverse term.key {
      share = bounds.shrunk(cycles.length)
      firsts =
        each_copy.around(cycles.length).stretched(1, share).raised(cycles.count, share, edit budget)
      product = product.times(firsts.stretched(cycles.length, bounds), bounds, edit budget)
    }

    total.add(product)
  }

  total.divided_by(listing.symmetry_count())
}
