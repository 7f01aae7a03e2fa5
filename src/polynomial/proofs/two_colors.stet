// Lemmas that show that a term's cycles can be split between two colors, a length at a time.

part of two_colors

proof fn cycle_gets_either_color(others: [Int], length: Int, amount: Int) {
  claim splits(others + [length], amount)
    == splits(others, amount - length) + splits(others, amount)

  rest = others.sum() + length - amount
  prove spend([amount, rest], 0, length) == [amount - length, rest]
  prove spend([amount, rest], 1, length) == [amount, rest - length]
  prove range_list(0, 2) == [0, 1]
}

// `total_splits`, once each term has been given `count` more cycles of one length.
spec fn extended(rests: [Term], length: Int, count: Int, amount: Int) -> Int {
  rests.sum(
    rest => rest.coefficient.value()
      * splits(lengths_in(rest.cycles) + copies_of(length, count), amount)
  )
}

proof fn extended_follows_pascal(rests: [Term], length: Int, count: Int, amount: Int) {
  require count >= 1
  claim extended(rests, length, count, amount)
    == extended(rests, length, count - 1, amount - length)
      + extended(rests, length, count - 1, amount)
  decreases rests.size

  if rests.last() is some(last) {
    extended_follows_pascal(rests[..rests.size - 1], length, count, amount)
    others = lengths_in(last.cycles) + copies_of(length, count - 1)
    prove lengths_in(last.cycles) + copies_of(length, count) == others + [length]
    cycle_gets_either_color(others, length, amount)
  }
}

proof fn taking_follows_pascal(limit: Int, length: Int, count: Int, longer: Tally, amount: Int) {
  require count >= 1
  claim taking_under(limit, length, count, longer, amount)
    == taking_under(limit - 1, length, count - 1, longer, amount - length)
      + taking_under(limit, length, count - 1, longer, amount)
  decreases limit

  if limit > 0 {
    taking_follows_pascal(limit - 1, length, count, longer, amount)
  }
}

// The tally has every amount from `low` to `high` that the terms can make up.
spec fn Tally.covers(self, terms: [Term], positions: Int, low: Int, high: Int) -> Bool {
  all_have(terms, positions)
    and @is_of(terms)
    and @fewest <= max(low, 0)
    and min(high, positions) < @fewest + @ways.size
}

proof fn amount_out_of_reach(terms: [Term], positions: Int, amount: Int) {
  require all_have(terms, positions), not 0 <= amount <= positions
  claim total_splits(terms, amount) == 0

  prove every term in terms { term_splits(term, amount) == 0 } by {
    impossible_amounts(lengths_in(term.cycles), [amount, positions - amount])
  }
}

proof fn equal_cycles_are_chosen(
  rests: [Term],
  positions: Int,
  length: Int,
  count: Int,
  longer: Tally,
  amount: Int,
) {
  require length >= 1, count >= 0, longer.covers(rests, positions, amount - length * count, amount)
  claim extended(rests, length, count, amount)
    == taking_under(count + 1, length, count, longer, amount)
  decreases count

  if count == 0 {
    if not 0 <= amount <= positions { amount_out_of_reach(rests, positions, amount) }
    prove longer.ways_for(amount) == total_splits(rests, amount)

    return
  }

  equal_cycles_are_chosen(rests, positions, length, count - 1, longer, amount - length)
  equal_cycles_are_chosen(rests, positions, length, count - 1, longer, amount)
  extended_follows_pascal(rests, length, count, amount)
  taking_follows_pascal(count + 1, length, count, longer, amount)
}

// Taking too few cycles leaves more than the tally's largest amount, and too many overshoots.
proof fn others_add_nothing(
  from: Int,
  to: Int,
  length: Int,
  count: Int,
  longer: Tally,
  amount: Int,
) {
  require 0 <= from <= to, length >= 1
  require from == to
    or from > count
    or amount - from * length < longer.fewest
    or amount - (to - 1) * length >= longer.fewest + longer.ways.size
  claim taking_under(to, length, count, longer, amount)
    == taking_under(from, length, count, longer, amount)
  decreases to

  if from < to {
    others_add_nothing(from, to - 1, length, count, longer, amount)
  }
}

// Each term of the group is the rest at its index, times the shortest cycles.
spec fn are_rests(group: [Term], shortest: Cycles, rests: [Term]) -> Bool {
  rests.size == group.size and every i in 0..group.size {
    group[i].cycles.size > 0
      and group[i].cycles[0] == shortest
      and rests[i].cycles == group[i].cycles[1..]
      and rests[i].coefficient.value() == group[i].coefficient.value()
  }
}

proof fn first_cycles_come_first(cycles: [Cycles]) {
  require cycles.size > 0
  claim lengths_in(cycles) == copies_of(cycles[0].length, cycles[0].count) + lengths_in(cycles[1..])
  decreases cycles.size

  if cycles.size > 1 { first_cycles_come_first(cycles[..cycles.size - 1]) }
}

proof fn shortest_is_factored_out(group: [Term], shortest: Cycles, rests: [Term], positions: Int) {
  require are_rests(group, shortest, rests), all_have(group, positions), group.size > 0
  claim all_have(rests, positions - shortest.length * shortest.count)
  claim shortest.length * shortest.count <= positions
}

proof fn group_is_extended(group: [Term], shortest: Cycles, rests: [Term], amount: Int) {
  require are_rests(group, shortest, rests)
  claim total_splits(group, amount) == extended(rests, shortest.length, shortest.count, amount)
  decreases group.size

  if group.size > 0 {
    last = group.size - 1
    group_is_extended(group[..last], shortest, rests[..last], amount)
    first_cycles_come_first(group[last].cycles)
    lengths = lengths_in(group[last].cycles)
    reordered = lengths_in(rests[last].cycles) + copies_of(shortest.length, shortest.count)
    order_of_cycles_is_ignored(lengths, reordered, [amount, lengths.sum() - amount])
    prove splits(lengths, amount) == splits(reordered, amount)
  }
}

proof fn tally_is_extended(
  group: [Term],
  shortest: Cycles,
  rests: [Term],
  positions: Int,
  longer: Tally,
  amount: Int,
) {
  spec covered = shortest.length * shortest.count

  require are_rests(group, shortest, rests)
  require longer.covers(rests, positions - covered, amount - covered, amount)

  claim total_splits(group, amount)
    == taking_under(shortest.count + 1, shortest.length, shortest.count, longer, amount)

  group_is_extended(group, shortest, rests, amount)
  equal_cycles_are_chosen(
    rests,
    positions - covered,
    shortest.length,
    shortest.count,
    longer,
    amount,
  )
}
