// Shows that listing a group's reorderings by their cycles agrees with Newton's identity.
// It's all for claims, and none of it is compiled.

part proofs/reorderings

import big { power }
import ../arithmetic/numbers {
  binomial, binomial_from_factorials, binomial_is_symmetric, falling, falling_runs_out,
  falling_splits,
}
import ./formal_series { Item, Probe, constant, plus, scaled, stretched, times, value }
import ./substitution { Point }

// The arrangements that each reordering of `size` positions leaves unchanged, all added up.
pub spec fn reordered(size: Int, held: [Item]) -> [Item] { by_first_cycle(size, size, held) }

// The share of the reorderings whose first position is in a cycle of at most `longest`.
pub spec fn by_first_cycle(size: Int, longest: Int, held: [Item]) -> [Item] {
  opaque

  decreases (size, longest)

  if size <= 0 { return constant(1) }
  if not 1 <= longest <= size { return [] }
  others = by_first_cycle(size - longest, size - longest, held)
  plus(
    by_first_cycle(size, longest - 1, held),
    scaled(times(stretched(held, longest), others), max(falling(size - 1, longest - 1), 0)),
  )
}

pub spec fn reordered_on(size: Int, point: Point) -> Int { by_first_cycle_on(size, size, point) }

pub spec fn by_first_cycle_on(size: Int, longest: Int, point: Point) -> Int {
  opaque

  claim if point.first is none {
    result == value(by_first_cycle(size, longest, point.held), point.probe)
  } by {
    unfold by_first_cycle(size, longest, point.held)
  }

  claim if size <= 0 { result == 1 }
  claim if size > 0 and longest <= 0 { result == 0 }
  decreases (size, longest)

  if size <= 0 { return 1 }
  if not 1 <= longest <= size { return 0 }
  by_first_cycle_on(size, longest - 1, point)
    + max(falling(size - 1, longest - 1), 0) * point.variable(longest)
      * by_first_cycle_on(size - longest, size - longest, point)
}

pub proof fn one_more_length(size: Int, longest: Int, point: Point) {
  require 1 <= longest <= size
  claim by_first_cycle_on(size, longest, point)
    == by_first_cycle_on(size, longest - 1, point)
      + falling(size - 1, longest - 1) * point.variable(longest)
        * reordered_on(size - longest, point)

  falling_runs_out(size - 1, longest - 1)
  unfold by_first_cycle_on(size, longest, point)
}

// With the same number for every variable, the sum is a rising factorial.
pub proof fn reordered_in_colors(size: Size, point: Point, colors: Int) {
  require point.is_uniform(colors)
  claim reordered_on(size, point) == falling(colors + size - 1, size)
  decreases size

  if size > 0 {
    reordered_in_colors(size - 1, point, colors)
    first_position_joins(size, size, point, colors)
  }
}

proof fn first_position_joins(size: Size, longest: Int, point: Point, colors: Int) {
  require point.is_uniform(colors), 1 <= longest <= size
  claim by_first_cycle_on(size, longest, point)
    == colors * reordered_on(size - 1, point)
      + (size - 1) * by_first_cycle_on(size - 1, longest - 1, point)
  decreases longest

  one_more_length(size, longest, point)
  if longest > 1 {
    first_position_joins(size, longest - 1, point, colors)
    one_more_length(size - 1, longest - 1, point)
  }
}

// The ways to lay `count` cycles of one length out on some of `size` positions.
pub spec fn layouts(size: Int, length: Int, count: Int) -> Int {
  opaque

  claim if not 0 <= length * count <= size { result == 0 }
  claim if size >= 0 and count == 0 { result == 1 }

  binomial(size, length * count) * cyclings(length, count)
}

spec fn cyclings(length: Int, count: Int) -> Int {
  decreases count

  if count <= 0 {
    1
  } else {
    cyclings(length, count - 1) * falling(length * count - 1, length - 1)
  }
}

// A cycle may start at any of its positions, and equally long cycles come in any order.
spec fn repeats(length: Int, count: Int) -> Int {
  claim if length >= 1 { result > 0 }
  decreases count

  if count <= 0 { 1 } else { repeats(length, count - 1) * (length * count) }
}

proof fn cyclings_from_factorials(length: Int, count: Int) {
  require length >= 1, count >= 0
  claim cyclings(length, count) * repeats(length, count) == falling(length * count, length * count)
  decreases count

  if count > 0 {
    cyclings_from_factorials(length, count - 1)
    all = length * count
    falling_splits(all, length, all)
  }
}

proof fn layouts_from_factorials(size: Int, length: Int, count: Int) {
  require size >= 0, length >= 1, count >= 0
  claim layouts(size, length, count) * repeats(length, count) == falling(size, length * count)

  cyclings_from_factorials(length, count)
  if length * count <= size {
    binomial_from_factorials(size, length * count)
  } else {
    falling_runs_out(size, length * count)
  }
}

proof fn cancel(a: Int, b: Int, factor: Int) {
  require factor > 0, a * factor == b * factor
  claim a == b
}

pub proof fn one_more_cycle(size: Int, length: Int, count: Int) {
  require size >= 0, length >= 1, count >= 1
  claim layouts(size, length, count) * (length * count)
    == layouts(size, length, count - 1) * falling(size - length * (count - 1), length)

  layouts_from_factorials(size, length, count)
  falling_splits(size, length * (count - 1), length * count)
  cancel(
    layouts(size, length, count) * (length * count),
    layouts(size, length, count - 1) * falling(size - length * (count - 1), length),
    repeats(length, count - 1),
  )
}

// Some other positions can be picked out before the cycles are laid out, or after.
proof fn picked_before_or_after(size: Int, length: Int, count: Int, picked: Int) {
  require size >= 0, length >= 1, count >= 0, picked >= 0
  claim layouts(size, length, count) * falling(size - length * count, picked)
    == falling(size, picked) * layouts(size - picked, length, count)

  covered = length * count
  if picked > size {
    if covered <= size { falling_runs_out(size - covered, picked) }
    return
  }

  layouts_from_factorials(size - picked, length, count)
  falling_splits(size, covered, covered + picked)
  falling_splits(size, picked, covered + picked)
}

// The share of the reorderings that have no cycle over `longest`, and fewer than `limit` that are
// that long. `enough` is a limit that leaves none out.
pub spec fn by_longest_cycles(
  size: Int,
  longest: Int,
  limit: Int,
  enough: Int,
  point: Point,
) -> Int {
  opaque

  decreases (longest, limit)

  if longest <= 1 { return power(point.variable(1), size) }
  if limit <= 0 { return 0 }
  count = limit - 1
  by_longest_cycles(size, longest, count, enough, point)
    + layouts(size, longest, count) * power(point.variable(longest), count)
      * by_longest_cycles(size - longest * count, longest - 1, enough, enough, point)
}

pub spec fn with_cycles_up_to(size: Int, longest: Int, enough: Int, point: Point) -> Int {
  by_longest_cycles(size, longest, enough, enough, point)
}

// The share of those that have exactly `count` of the longest.
pub spec fn with_exactly(size: Int, longest: Int, count: Int, enough: Int, point: Point) -> Int {
  layouts(size, longest, count) * power(point.variable(longest), count)
    * with_cycles_up_to(size - longest * count, longest - 1, enough, point)
}

pub proof fn one_more_count(size: Int, longest: Int, count: Int, enough: Int, point: Point) {
  require longest >= 2, count >= 0
  claim by_longest_cycles(size, longest, count + 1, enough, point)
    == by_longest_cycles(size, longest, count, enough, point)
      + with_exactly(size, longest, count, enough, point)
  claim by_longest_cycles(size, longest, 0, enough, point) == 0
}

pub proof fn no_more_cycles_fit(
  size: Int,
  longest: Int,
  from: Int,
  to: Int,
  enough: Int,
  point: Point,
) {
  require longest >= 2, 0 <= from <= to, longest * from > size
  claim by_longest_cycles(size, longest, to, enough, point)
    == by_longest_cycles(size, longest, from, enough, point)
  decreases to

  if from < to {
    no_more_cycles_fit(size, longest, from, to - 1, enough, point)
  }
}

pub proof fn no_longer_cycle_fits(size: Int, from: Int, to: Int, enough: Int, point: Point) {
  require 0 <= size <= from <= to, enough >= 1
  claim with_cycles_up_to(size, to, enough, point) == with_cycles_up_to(size, from, enough, point)
  decreases to

  if from < to and to >= 2 {
    no_longer_cycle_fits(size, from, to - 1, enough, point)
    no_more_cycles_fit(size, to, 1, enough, enough, point)
  }
}

// The same share, once for each position that's in a cycle of at most `marked`.
spec fn by_marked_position(
  size: Int,
  marked: Int,
  longest: Int,
  limit: Int,
  enough: Int,
  point: Point,
) -> Int {
  decreases marked

  if marked <= 0 { return 0 }
  by_marked_position(size, marked - 1, longest, limit, enough, point)
    + falling(size, marked) * point.variable(marked)
      * by_longest_cycles(size - marked, longest, limit, enough, point)
}

proof fn marking_shorter_cycles(
  size: Int,
  marked: Int,
  longest: Int,
  count: Int,
  enough: Int,
  point: Point,
) {
  require size >= 0, longest >= 2, count >= 0
  claim by_marked_position(size, marked, longest, count + 1, enough, point)
    == by_marked_position(size, marked, longest, count, enough, point)
      + layouts(size, longest, count) * power(point.variable(longest), count)
        * by_marked_position(size - longest * count, marked, longest - 1, enough, enough, point)
  claim by_marked_position(size, marked, longest, 0, enough, point) == 0
  decreases marked

  if marked > 0 {
    marking_shorter_cycles(size, marked - 1, longest, count, enough, point)
    picked_before_or_after(size, longest, count, marked)
    one_more_count(size - marked, longest, count, enough, point)
  }
}

proof fn marking_longest_cycles(size: Int, longest: Int, count: Int, enough: Int, point: Point) {
  require size >= 0, longest >= 2, count >= 1
  claim longest * count * with_exactly(size, longest, count, enough, point)
    == falling(size, longest) * point.variable(longest)
      * with_exactly(size - longest, longest, count - 1, enough, point)

  one_more_cycle(size, longest, count)
  picked_before_or_after(size, longest, count - 1, longest)
  prove power(point.variable(longest), count)
    == point.variable(longest) * power(point.variable(longest), count - 1)
}

proof fn marking_some_counts(size: Int, longest: Int, limit: Int, enough: Int, point: Point) {
  require 0 <= size < enough, longest >= 2, limit >= 0
  claim size * by_longest_cycles(size, longest, limit, enough, point)
    == by_marked_position(size, longest - 1, longest, limit, enough, point)
      + falling(size, longest) * point.variable(longest)
        * by_longest_cycles(size - longest, longest, limit - 1, enough, point)
  decreases (longest, 0, limit)

  count = max(limit - 1, 0)
  marking_shorter_cycles(size, longest - 1, longest, count, enough, point)
  if limit == 0 { return }

  marking_some_counts(size, longest, count, enough, point)
  one_more_count(size, longest, count, enough, point)
  rest = size - longest * count
  if rest >= 0 { each_position_is_marked(rest, longest - 1, enough, point) }
  prove rest * with_exactly(size, longest, count, enough, point)
    == layouts(size, longest, count) * power(point.variable(longest), count)
      * by_marked_position(rest, longest - 1, longest - 1, enough, enough, point)
  if count > 0 {
    marking_longest_cycles(size, longest, count, enough, point)
    one_more_count(size - longest, longest, count - 1, enough, point)
  }
}

proof fn each_position_is_marked(size: Int, longest: Int, enough: Int, point: Point) {
  require 0 <= size < enough, longest >= 1
  claim size * with_cycles_up_to(size, longest, enough, point)
    == by_marked_position(size, longest, longest, enough, enough, point)
  decreases (longest, 1, 0)

  if longest >= 2 {
    marking_some_counts(size, longest, enough, enough, point)
  } else {
    prove falling(size, 1) == size
  }
}

pub proof fn both_sums_agree(size: Int, longest: Int, enough: Int, point: Point) {
  require 0 <= size <= longest, size < enough
  claim with_cycles_up_to(size, longest, enough, point) == reordered_on(size, point)
  decreases (size, size + 1)

  no_longer_cycle_fits(size, size, longest, enough, point)
  if size > 0 {
    each_position_is_marked(size, size, enough, point)
    first_position_is_like_any(size, size, enough, point)
  }
}

proof fn first_position_is_like_any(size: Int, marked: Int, enough: Int, point: Point) {
  require 0 <= marked <= size, 1 <= size < enough
  claim by_marked_position(size, marked, size, enough, enough, point)
    == size * by_first_cycle_on(size, marked, point)
  decreases (size, marked)

  if marked > 0 {
    first_position_is_like_any(size, marked - 1, enough, point)
    both_sums_agree(size - marked, size, enough, point)
    one_more_length(size, marked, point)
  }
}
