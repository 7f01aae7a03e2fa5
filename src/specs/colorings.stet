// Says what it means to count the colorings that a symmetry leaves unchanged, for given amounts.
// It's all for claims, and none of it is compiled.

import ../arithmetic/numbers { binomial }
import ../polynomial/cycle_type { copies_of }

// The number of ways to give each cycle one color, so that color i ends up on `amounts[i]`
// positions. It tries every color on the last cycle, and then colors the others.
pub spec fn colorings(lengths: [Int], amounts: [Int]) -> Int {
  opaque

  claim result >= 0
  decreases lengths.size

  last = lengths.last() else return Int(is_used_up(amounts))
  others = lengths[..lengths.size - 1]
  range_list(0, amounts.size).sum(color => colorings(others, spend(amounts, color, last)))
}

pub spec fn is_used_up(amounts: [Int]) -> Bool {
  every amount in amounts { amount == 0 }
}

// The amounts that are left once a color has been given to a cycle of this length.
pub spec fn spend(amounts: [Int], color: Int, length: Int) -> [Int] {
  claim result.size == amounts.size

  if 0 <= color < amounts.size {
    amounts.with_item_at(color, amounts[color] - length)
  } else {
    amounts
  }
}

pub spec fn are_positive(numbers: [Int]) -> Bool {
  every number in numbers { number >= 1 }
}

// The colorings of some cycles and one more, which is colored first.
pub spec fn colorings_from(length: Int, others: [Int], amounts: [Int]) -> Int {
  range_list(0, amounts.size).sum(color => colorings(others, spend(amounts, color, length)))
}

pub proof fn last_cycle_goes_first(lengths: [Int], amounts: [Int]) {
  require lengths.size > 0
  claim colorings(lengths, amounts)
    == colorings_from(lengths[lengths.size - 1], lengths[..lengths.size - 1], amounts)
}

pub proof fn one_of_three_colors(lengths: [Int], red: Int, green: Int, blue: Int) {
  require lengths.size > 0

  spec last = lengths[lengths.size - 1]
  spec others = lengths[..lengths.size - 1]

  claim colorings(lengths, [red, green, blue])
    == colorings(others, [red - last, green, blue])
      + colorings(others, [red, green - last, blue])
      + colorings(others, [red, green, blue - last])

  last_cycle_goes_first(lengths, [red, green, blue])
  prove spend([red, green, blue], 0, last) == [red - last, green, blue]
  prove spend([red, green, blue], 1, last) == [red, green - last, blue]
  prove spend([red, green, blue], 2, last) == [red, green, blue - last]
  prove range_list(0, 3) == [0, 1, 2]
}

proof fn two_cycles_can_swap(first: Int, second: Int, others: [Int], amounts: [Int]) {
  claim colorings_from(first, others + [second], amounts)
    == colorings_from(second, others + [first], amounts)

  colors = range_list(0, amounts.size)

  prove every j in colors {
    colorings(others + [first], spend(amounts, j, second))
      == colors.sum(i => colorings(others, spend(spend(amounts, i, first), j, second)))
  } by {
    prove every i in colors {
      spend(spend(amounts, i, first), j, second) == spend(spend(amounts, j, second), i, first)
    }
  }

  sum_by_rows_or_columns(
    colors,
    colors,
    (i, j) => colorings(others, spend(spend(amounts, i, first), j, second)),
    i => colorings(others + [second], spend(amounts, i, first)),
    j => colorings(others + [first], spend(amounts, j, second)),
  )
}

proof fn any_cycle_can_go_first(lengths: [Int], at: Int, amounts: [Int]) {
  require 0 <= at < lengths.size
  claim colorings(lengths, amounts) == colorings_from(lengths[at], lengths.without(at), amounts)
  decreases lengths.size

  last = lengths[lengths.size - 1]
  earlier = lengths[..lengths.size - 1]
  if at < earlier.size {
    others = earlier.without(at)
    prove every color in range_list(0, amounts.size) {
      colorings(earlier, spend(amounts, color, last))
        == colorings(others + [lengths[at]], spend(amounts, color, last))
    } by {
      any_cycle_can_go_first(earlier, at, spend(amounts, color, last))
    }

    two_cycles_can_swap(last, lengths[at], others, amounts)
  }
}

pub proof fn order_of_cycles_is_ignored(ours: [Int], theirs: [Int], amounts: [Int]) {
  require is_permutation(ours, theirs)
  claim colorings(ours, amounts) == colorings(theirs, amounts)
  decreases ours.size

  if ours.last() is some(last) {
    at = theirs.find(last) else return
    earlier = ours[..ours.size - 1]
    prove every color in range_list(0, amounts.size) {
      colorings(earlier, spend(amounts, color, last))
        == colorings(theirs.without(at), spend(amounts, color, last))
    } by {
      order_of_cycles_is_ignored(earlier, theirs.without(at), spend(amounts, color, last))
    }

    any_cycle_can_go_first(theirs, at, amounts)
  }
}

// The colorings once a cycle has been given the first color that has this amount.
spec fn colorings_by_amount(others: [Int], length: Int, amounts: [Int], amount: Int) -> Int {
  if amounts.find(amount) is some(color) {
    colorings(others, spend(amounts, color, length))
  } else {
    0
  }
}

pub proof fn order_of_colors_is_ignored(lengths: [Int], ours: [Int], theirs: [Int]) {
  require is_permutation(ours, theirs)
  claim colorings(lengths, ours) == colorings(lengths, theirs)
  decreases (lengths.size, 1)

  if lengths.last() is some(last) {
    others = lengths[..lengths.size - 1]
    equal_amounts_color_alike(others, last, ours, ours)
    equal_amounts_color_alike(others, last, ours, theirs)
  }
}

proof fn equal_amounts_color_alike(others: [Int], length: Int, ours: [Int], theirs: [Int]) {
  require is_permutation(ours, theirs)
  claim colorings_from(length, others, theirs)
    == theirs.sum(amount => colorings_by_amount(others, length, ours, amount))
  decreases (others.size + 1, 0)

  prove every color in 0..theirs.size {
    colorings(others, spend(theirs, color, length))
      == colorings_by_amount(others, length, ours, theirs[color])
  } by {
    if ours.find(theirs[color]) is some(alike) {
      order_of_colors_is_ignored(others, spend(ours, alike, length), spend(theirs, color, length))
    }
  }
}

// There's no coloring if an amount is negative, or the amounts don't fill the cycles.
pub proof fn impossible_amounts(lengths: [Int], amounts: [Int]) {
  require are_positive(lengths)
  require amounts.sum() != lengths.sum() or any amount in amounts { amount < 0 }
  claim colorings(lengths, amounts) == 0
  decreases lengths.size

  if lengths.last() is some(last) {
    others = lengths[..lengths.size - 1]
    prove every color in range_list(0, amounts.size) {
      colorings(others, spend(amounts, color, last)) == 0
    } by {
      impossible_amounts(others, spend(amounts, color, last))
    }
  }
}

// A cycle is given either the last color or one of the others.
pub proof fn last_color_or_another(length: Int, others: [Int], amounts: [Int], amount: Int) {
  claim colorings_from(length, others, amounts + [amount])
    == colorings(others, amounts + [amount - length]) + range_list(0, amounts.size)
      .sum(color => colorings(others, spend(amounts, color, length) + [amount]))

  prove every color in range_list(0, amounts.size) {
    spend(amounts + [amount], color, length) == spend(amounts, color, length) + [amount]
  }
}

proof fn unused_color_is_ignored(lengths: [Int], amounts: [Int]) {
  require are_positive(lengths)
  claim colorings(lengths, amounts + [0]) == colorings(lengths, amounts)
  decreases lengths.size

  if lengths.last() is some(last) {
    others = lengths[..lengths.size - 1]
    last_color_or_another(last, others, amounts, 0)
    impossible_amounts(others, amounts + [0 - last])
    prove every color in range_list(0, amounts.size) {
      colorings(others, spend(amounts, color, last) + [0])
        == colorings(others, spend(amounts, color, last))
    } by {
      unused_color_is_ignored(others, spend(amounts, color, last))
    }
  }
}

pub proof fn unused_colors_are_ignored(lengths: [Int], amounts: [Int], unused: [Int]) {
  require are_positive(lengths), is_used_up(unused)
  claim colorings(lengths, amounts + unused) == colorings(lengths, amounts)
  decreases unused.size

  if unused.size > 0 {
    fewer = unused[..unused.size - 1]
    unused_colors_are_ignored(lengths, amounts, fewer)
    unused_color_is_ignored(lengths, amounts + fewer)
  }
}

pub proof fn one_color_has_one_coloring(lengths: [Int], amount: Int) {
  require lengths.sum() == amount
  claim colorings(lengths, [amount]) == 1
  decreases lengths.size

  if lengths.last() is some(last) {
    one_color_has_one_coloring(lengths[..lengths.size - 1], amount - last)
  }
}

// When nothing moves, the last color chooses its positions, and the others color the rest.
pub proof fn last_color_chooses(amounts: [Int], amount: Int) {
  spec size = amounts.sum() + amount

  claim colorings(copies_of(1, size), amounts + [amount])
    == colorings(copies_of(1, amounts.sum()), amounts) * binomial(size, amount)

  decreases size

  ours = colorings(copies_of(1, amounts.sum()), amounts)
  if amount < 0 or amounts.sum() < 0 {
    impossible_amounts(copies_of(1, size), amounts + [amount])
  } else if amount == 0 {
    unused_color_is_ignored(copies_of(1, size), amounts)
  } else {
    others = copies_of(1, size - 1)
    colors = range_list(0, amounts.size)
    last_cycle_goes_first(copies_of(1, size), amounts + [amount])
    last_color_or_another(1, others, amounts, amount)
    last_color_chooses(amounts, amount - 1)
    prove every color in colors {
      colorings(others, spend(amounts, color, 1) + [amount])
        == binomial(size - 1, amount)
          * colorings(copies_of(1, amounts.sum() - 1), spend(amounts, color, 1))
    } by {
      prove spend(amounts, color, 1).sum() == amounts.sum() - 1
      last_color_chooses(spend(amounts, color, 1), amount)
    }

    sum_scaled(
      colors,
      binomial(size - 1, amount),
      color => colorings(copies_of(1, amounts.sum() - 1), spend(amounts, color, 1)),
      color => colorings(others, spend(amounts, color, 1) + [amount]),
    )
    if amounts.sum() > 0 {
      last_cycle_goes_first(copies_of(1, amounts.sum()), amounts)
      prove ours == colorings_from(1, copies_of(1, amounts.sum() - 1), amounts)
    }

    prove binomial(size, amount) == binomial(size - 1, amount - 1) + binomial(size - 1, amount)
  }
}
