// Says what a structure's description means. It's all for claims, and none of it is compiled.

import big { power }
import ../arithmetic/numbers { binomial, multiset_count }
import ../polynomial/cycle_type { cycles_in, lengths_in }
import ../polynomial/polynomial { Span, sum_at, term_at }
import ../structure/listing { Listing }

pub spec type Tree =
  | listed(Listing)
  | unordered(Size)
  | sum(Tree, Tree)
  | product(Tree, Tree)
  | nest(Tree, Tree)

// The positions in the largest alternative.
pub spec fn Tree.positions(self) -> Int {
  claim result >= 0

  match self {
    :listed(listing) => listing.size
    :unordered(size) => size
    :sum(left, right) => max(left.positions(), right.positions())
    :product(left, right) => left.positions() + right.positions()
    :nest(outer, inner) => outer.positions() * inner.positions()
  }
}

// The positions in the smallest alternative.
pub spec fn Tree.fewest(self) -> Int {
  claim 0 <= result <= @positions()

  match self {
    :listed(listing) => listing.size
    :unordered(size) => size
    :sum(left, right) => min(left.fewest(), right.fewest())
    :product(left, right) => left.fewest() + right.fewest()
    :nest(outer, inner) => outer.fewest() * inner.fewest()
  }
}

pub spec fn Tree.span(self) -> Span { Span { fewest: @fewest(), most: @positions() } }

// It has at most this many positions, and no unordered group has more copies. Only copies that have
// no positions can make the second matter.
pub spec fn Tree.is_within(self, most: Int) -> Bool {
  @positions() <= most and @largest_group() <= most
}

pub spec fn Tree.largest_group(self) -> Int {
  match self {
    :listed(_) => 0
    :unordered(size) => size
    :sum(left, right) | :product(left, right) | :nest(left, right) =>
      max(left.largest_group(), right.largest_group())
  }
}

// How many nests are one inside another's outer part, as `x = x.of(y)` makes them.
pub spec fn Tree.levels(self) -> Int {
  match self {
    :listed(_) | :unordered(_) => 0
    :sum(left, right) | :product(left, right) => max(left.levels(), right.levels())
    :nest(outer, inner) => max(outer.levels() + 1, inner.levels())
  }
}

// Each of a sum's alternatives has a range of sizes that takes this one in.
pub spec fn Tree.can_all_fill(self, positions: Int) -> Bool {
  claim if result { @span().has(positions) }

  :sum(left, right) = self else return @span().has(positions)
  left.can_all_fill(positions) and right.can_all_fill(positions)
}

pub spec fn Tree.count_in(self, colors: Int) -> Int {
  match self {
    :listed(listing) => sum_at(listing.terms, colors) / listing.symmetries()
    :unordered(size) => multiset_count(size, colors)
    :sum(left, right) => left.count_in(colors) + right.count_in(colors)
    :product(left, right) => left.count_in(colors) * right.count_in(colors)
    :nest(outer, inner) => outer.count_in(inner.count_in(colors))
  }
}

// No division on the way to that count leaves a remainder.
pub spec fn Tree.is_whole_in(self, colors: Int) -> Bool {
  match self {
    :listed(listing) => @count_in(colors) * listing.symmetries() == sum_at(listing.terms, colors)
    :unordered(_) => true
    :sum(left, right) | :product(left, right) =>
      left.is_whole_in(colors) and right.is_whole_in(colors)
    :nest(outer, inner) => inner.is_whole_in(colors) and outer.is_whole_in(inner.count_in(colors))
  }
}

pub spec fn Tree.is_shape(self) -> Bool { self is :listed(_) | :unordered(_) }

pub proof fn more_colors_count_more(tree: Tree, fewer: Int, more: Int) {
  require 0 <= fewer <= more
  claim 0 <= tree.count_in(fewer) <= tree.count_in(more)

  match tree {
    :listed(listing) => {
      prove every term in listing.terms {
        0 <= term_at(term.key, term.value, fewer) <= term_at(term.key, term.value, more)
      } by {
        power_grows(fewer, more, cycles_in(term.key))
      }
    }
    :unordered(size) => binomial_grows(size + fewer - 1, size + more - 1, size)
    :sum(left, right) | :product(left, right) => {
      more_colors_count_more(left, fewer, more)
      more_colors_count_more(right, fewer, more)
    }
    :nest(outer, inner) => {
      more_colors_count_more(inner, fewer, more)
      more_colors_count_more(outer, inner.count_in(fewer), inner.count_in(more))
    }
  }
}

pub proof fn power_grows(smaller: Int, larger: Int, exponent: Int) {
  require 0 <= smaller <= larger
  claim 0 <= power(smaller, exponent) <= power(larger, exponent)
  decreases exponent

  if exponent > 0 { power_grows(smaller, larger, exponent - 1) }
}

proof fn binomial_grows(smaller: Int, larger: Int, chosen: Int) {
  require smaller <= larger
  claim 0 <= binomial(smaller, chosen) <= binomial(larger, chosen)
  decreases larger - smaller

  if smaller < larger { binomial_grows(smaller, larger - 1, chosen) }
}

pub proof fn no_positions_ignore_colors(tree: Tree, some_colors: Int, other_colors: Int) {
  require tree.positions() == 0
  claim tree.count_in(some_colors) == tree.count_in(other_colors)

  match tree {
    :listed(listing) => {
      prove sum_at(listing.terms, some_colors) == sum_at(listing.terms, other_colors)
    }
    :unordered(_) => {}
    :sum(left, right) | :product(left, right) => {
      no_positions_ignore_colors(left, some_colors, other_colors)
      no_positions_ignore_colors(right, some_colors, other_colors)
    }
    :nest(outer, inner) => if inner.positions() == 0 {
      no_positions_ignore_colors(inner, some_colors, other_colors)
    } else {
      no_positions_ignore_colors(outer, inner.count_in(some_colors), inner.count_in(other_colors))
    }
  }
}

pub proof fn one_position_counts_colors(tree: Tree, colors: Int) {
  require tree.is_shape(), tree.positions() == 1, colors >= 0
  claim tree.count_in(colors) == colors

  if tree is :listed(listing) {
    sum_scaled(
      listing.terms,
      colors,
      term => term_at(term.key, term.value, 1),
      term => term_at(term.key, term.value, colors),
    )
  } else {
    numbers.choosing_one(colors)
  }
}
