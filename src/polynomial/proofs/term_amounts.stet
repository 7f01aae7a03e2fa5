// Lemmas that show that the colors can take turns to claim cycles, many at a time.

part of term_amounts

proof fn claiming_ignores_order(
  amount: Int,
  undecided: [Int],
  ours: [Int],
  theirs: [Int],
  later: [Int],
) {
  require is_permutation(ours, theirs)
  claim claimed(amount, undecided, ours, later) == claimed(amount, undecided, theirs, later)
  decreases undecided.size

  if undecided.last() is some(last) {
    others = undecided[..undecided.size - 1]
    claiming_ignores_order(amount - last, others, ours, theirs, later)
    claiming_ignores_order(amount, others, [last] + ours, [last] + theirs, later)
  } else {
    order_of_cycles_is_ignored(ours, theirs, later)
  }
}

proof fn amount_out_of_reach(amount: Int, undecided: [Int], passed: [Int], later: [Int]) {
  require are_positive(undecided), not 0 <= amount <= undecided.sum()
  claim claimed(amount, undecided, passed, later) == 0
  decreases undecided.size

  if undecided.last() is some(last) {
    others = undecided[..undecided.size - 1]
    amount_out_of_reach(amount - last, others, passed, later)
    amount_out_of_reach(amount, others, [last] + passed, later)
  }
}

proof fn nothing_to_claim(undecided: [Int], passed: [Int], later: [Int]) {
  require are_positive(undecided)
  claim claimed(0, undecided, passed, later) == colorings(undecided + passed, later)
  decreases undecided.size

  if undecided.last() is some(last) {
    others = undecided[..undecided.size - 1]
    amount_out_of_reach(0 - last, others, passed, later)
    nothing_to_claim(others, [last] + passed, later)
  }
}

proof fn passed_cycle_gets_a_later_color(
  amount: Int,
  undecided: [Int],
  passed: [Int],
  length: Int,
  later: [Int],
) {
  claim claimed(amount, undecided, passed + [length], later) == range_list(0, later.size)
    .sum(color => claimed(amount, undecided, passed, spend(later, color, length)))
  decreases undecided.size

  if undecided.last() is some(last) {
    others = undecided[..undecided.size - 1]
    passed_cycle_gets_a_later_color(amount - last, others, passed, length, later)
    passed_cycle_gets_a_later_color(amount, others, [last] + passed, length, later)
    prove [last] + (passed + [length]) == [last] + passed + [length]
  } else {
    last_cycle_goes_first(passed + [length], later)
    prove (passed + [length])[..passed.size] == passed
  }
}

proof fn last_color_takes_a_turn(lengths: [Int], later: [Int], amount: Int) {
  claim colorings(lengths, later + [amount]) == claimed(amount, lengths, [], later)
  decreases lengths.size

  if lengths.last() is some(last) {
    others = lengths[..lengths.size - 1]
    last_color_or_another(last, others, later, amount)
    last_color_takes_a_turn(others, later, amount - last)
    prove every color in range_list(0, later.size) {
      colorings(others, spend(later, color, last) + [amount])
        == claimed(amount, others, [], spend(later, color, last))
    } by {
      last_color_takes_a_turn(others, spend(later, color, last), amount)
    }

    passed_cycle_gets_a_later_color(amount, others, [], last, later)
  }
}

proof fn first_color_takes_a_turn(terms: [MapEntry<CycleType, Nat>], amounts: [Int]) {
  require amounts.size > 0
  claim sum_with_amounts(terms, amounts) == sum_claimed(terms, amounts[0], amounts[1..])

  prove every term in terms {
    colorings(lengths_in(term.key), amounts)
      == claimed(amounts[0], lengths_in(term.key), [], amounts[1..])
  } by {
    order_of_colors_is_ignored(lengths_in(term.key), amounts, amounts[1..] + [amounts[0]])
    last_color_takes_a_turn(lengths_in(term.key), amounts[1..], amounts[0])
  }
}

// The part of `claimed` in which the color takes exactly `taken` of `count` cycles of one length.
spec fn taking(
  taken: Int,
  length: Int,
  count: Int,
  amount: Int,
  shorter: [Int],
  passed: [Int],
  later: [Int],
) -> Int {
  binomial(count, taken)
    * claimed(amount - taken * length, shorter, copies_of(length, count - taken) + passed, later)
}

spec fn taking_under(
  limit: Int,
  length: Int,
  count: Int,
  amount: Int,
  shorter: [Int],
  passed: [Int],
  later: [Int],
) -> Int {
  decreases limit

  if limit <= 0 { return 0 }
  taking_under(limit - 1, length, count, amount, shorter, passed, later)
    + taking(limit - 1, length, count, amount, shorter, passed, later)
}

proof fn taking_follows_pascal(
  limit: Int,
  length: Int,
  count: Int,
  amount: Int,
  shorter: [Int],
  passed: [Int],
  later: [Int],
) {
  require count >= 1
  claim taking_under(limit, length, count, amount, shorter, passed, later)
    == taking_under(limit - 1, length, count - 1, amount - length, shorter, passed, later)
      + taking_under(limit, length, count - 1, amount, shorter, [length] + passed, later)
  decreases limit

  if limit > 0 {
    taken = limit - 1
    taking_follows_pascal(taken, length, count, amount, shorter, passed, later)
  }
}

proof fn equal_cycles_are_chosen(
  length: Int,
  count: Int,
  amount: Int,
  shorter: [Int],
  passed: [Int],
  later: [Int],
) {
  require count >= 0
  claim claimed(amount, shorter + copies_of(length, count), passed, later)
    == taking_under(count + 1, length, count, amount, shorter, passed, later)
  decreases count

  if count > 0 {
    equal_cycles_are_chosen(length, count - 1, amount - length, shorter, passed, later)
    equal_cycles_are_chosen(length, count - 1, amount, shorter, [length] + passed, later)
    taking_follows_pascal(count + 1, length, count, amount, shorter, passed, later)
  }
}

// Taking too few cycles leaves more than the shorter ones can fill, and too many overshoots.
proof fn others_add_nothing(
  from: Int,
  to: Int,
  length: Int,
  count: Int,
  amount: Int,
  shorter: [Int],
  passed: [Int],
  later: [Int],
) {
  require are_positive(shorter), 0 <= from <= to, length >= 1
  require from == to
    or from > count
    or from * length > amount
    or amount - (to - 1) * length > shorter.sum()
  claim taking_under(to, length, count, amount, shorter, passed, later)
    == taking_under(from, length, count, amount, shorter, passed, later)
  decreases to

  if from < to {
    taken = to - 1
    others_add_nothing(from, taken, length, count, amount, shorter, passed, later)
    if taken <= count {
      amount_out_of_reach(
        amount - taken * length,
        shorter,
        copies_of(length, count - taken) + passed,
        later,
      )
    }
  }
}

// `taking_under`, for the last of the undecided cycles.
spec fn taking_longest(
  limit: Int,
  amount: Int,
  undecided: [Cycles],
  passed: [Cycles],
  later: [Int],
) -> Int {
  longest = undecided.last() else return 0
  taking_under(
    limit,
    longest.length,
    longest.count,
    amount,
    lengths_in(undecided[..undecided.size - 1]),
    lengths_in(passed),
    later,
  )
}

proof fn range_is_complete(
  fewest: Int,
  most: Int,
  amount: Int,
  undecided: [Cycles],
  passed: [Cycles],
  later: [Int],
) {
  require undecided.size > 0, fewest >= 0, most >= 0

  spec longest = undecided[undecided.size - 1]
  spec shorter = lengths_in(undecided[..undecided.size - 1])

  require fewest == 0 or amount - (fewest - 1) * longest.length > shorter.sum()
  require most == longest.count or (most < longest.count and (most + 1) * longest.length > amount)

  claim taking_longest(fewest, amount, undecided, passed, later) == 0
  claim taking_longest(max(fewest, most + 1), amount, undecided, passed, later)
    == claimed(amount, lengths_in(undecided), lengths_in(passed), later)

  others_add_nothing(
    0,
    fewest,
    longest.length,
    longest.count,
    amount,
    shorter,
    lengths_in(passed),
    later,
  )
  others_add_nothing(
    most + 1,
    max(fewest, most + 1),
    longest.length,
    longest.count,
    amount,
    shorter,
    lengths_in(passed),
    later,
  )
  others_add_nothing(
    most + 1,
    longest.count + 1,
    longest.length,
    longest.count,
    amount,
    shorter,
    lengths_in(passed),
    later,
  )
  equal_cycles_are_chosen(longest.length, longest.count, amount, shorter, lengths_in(passed), later)
}

proof fn one_more_is_taken(
  taken: Int,
  amount: Int,
  undecided: [Cycles],
  passed: [Cycles],
  left_over: [Cycles],
  later: [Int],
) {
  require undecided.size > 0, taken >= 0

  spec longest = undecided[undecided.size - 1]
  spec shorter = lengths_in(undecided[..undecided.size - 1])
  spec not_taken = copies_of(longest.length, longest.count - taken)

  require is_permutation(lengths_in(left_over), not_taken + lengths_in(passed))

  claim taking_longest(taken + 1, amount, undecided, passed, later)
    == taking_longest(taken, amount, undecided, passed, later)
      + binomial(longest.count, taken) * claimed(
        amount - taken * longest.length,
        shorter,
        lengths_in(left_over),
        later,
      )

  claiming_ignores_order(
    amount - taken * longest.length,
    shorter,
    lengths_in(left_over),
    not_taken + lengths_in(passed),
    later,
  )
}

pub proof fn turns_can_be_sorted(terms: [MapEntry<CycleType, Nat>], amounts: [Int], turns: [Int]) {
  require every amount in amounts { amount >= 0 }
  require is_permutation(turns, amounts.filter(amount => amount > 0))
  claim sum_with_amounts(terms, turns) == sum_with_amounts(terms, amounts)
  claim turns.sum() == amounts.sum()

  unused = amounts.filter(amount => amount <= 0)
  prove every term in terms {
    colorings(lengths_in(term.key), turns) == colorings(lengths_in(term.key), amounts)
  } by {
    unused_colors_are_ignored(lengths_in(term.key), turns, unused)
    order_of_colors_is_ignored(lengths_in(term.key), turns + unused, amounts)
  }
}

proof fn one_color_takes_everything(uncolored: Polynomial, amounts: [Int]) {
  require amounts.size <= 1, uncolored.spans(exactly(amounts.sum()))
  claim uncolored.with_amounts(amounts) == uncolored.value_at(1)

  prove every term in uncolored.terms.entry_list() {
    colorings(lengths_in(term.key), amounts) == 1 and power(1, cycles_in(term.key)) == 1
  } by {
    if amounts.size == 1 {
      one_color_has_one_coloring(lengths_in(term.key), amounts[0])
    } else {
      prove lengths_in(term.key).size == 0
    }
  }
}

// Amounts count nothing in terms that have another number of positions.
pub proof fn other_sizes_count_nothing(polynomial: Polynomial, span: Span, amounts: [Int]) {
  require polynomial.spans(span), not span.has(amounts.sum())
  claim polynomial.with_amounts(amounts) == 0

  prove every term in polynomial.terms.entry_list() {
    colorings(lengths_in(term.key), amounts) == 0
  } by {
    impossible_amounts(lengths_in(term.key), amounts)
  }
}
