// Lemmas for the steps of a substitution, each of which leaves the total's value as it was.

part of nesting

spec fn rest_at(rests: Rests, count: Size, y: Int) -> Int {
  if rests.get(count) is some(terms) { power(y, count) * total_at(terms, y) } else { 0 }
}

spec fn some_rests_at(rests: Rests, counts: [Size], y: Int) -> Int {
  counts.sum(count => rest_at(rests, count, y))
}

proof fn horner_step(rests: Rests, counts: [Size], y: Int, before: Int, after: Int, lower: Int) {
  require counts.size > 0, 0 <= lower <= counts[0], rests.has(counts[0])
  require before * power(y, counts[0]) == some_rests_at(rests, counts[1..], y)
  require after == (before + total_at(rests[counts[0]], y)) * power(y, counts[0] - lower)
  claim after * power(y, lower) == some_rests_at(rests, counts, y)

  big.exponents_add(y, counts[0] - lower, lower)
}

proof fn every_count_is_visited(rests: Rests, counts: [Size], y: Int) {
  require is_permutation(counts, rests.keys())
  claim some_rests_at(rests, counts, y) == rests_at(rests, y)

  permutation_sum(counts, rests.keys(), count => rest_at(rests, count, y))
}

// Each term is the outer one at its index, times a factor of the denominator for each cycle that it
// has fewer than `most`.
spec fn are_scaled(
  terms: [Term],
  outer: [MapEntry<CycleType, Nat>],
  denominator: Int,
  most: Int,
) -> Bool {
  terms.size <= outer.size and every i in 0..terms.size {
    terms[i].cycles == outer[i].key
      and cycles_in(outer[i].key) <= most
      and terms[i].coefficient.value()
        == outer[i].value.value() * power(denominator, most - cycles_in(outer[i].key))
  }
}

proof fn scaling_clears_denominator(
  terms: [Term],
  outer: [MapEntry<CycleType, Nat>],
  y: Int,
  denominator: Int,
  most: Int,
) {
  require terms.size == outer.size, are_scaled(terms, outer, denominator, most)
  claim total_at(terms, y * denominator) == sum_at(outer, y) * power(denominator, most)
  decreases terms.size

  if terms.size > 0 {
    last = terms.size - 1
    scaling_clears_denominator(terms[..last], outer[..last], y, denominator, most)
    cycles = cycles_in(outer[last].key)
    power_of_both(y, denominator, cycles)
    big.exponents_add(denominator, most - cycles, cycles)
    prove term_at(terms[last].cycles, terms[last].coefficient, y * denominator)
      == term_at(outer[last].key, outer[last].value, y) * power(denominator, most)
  }
}

proof fn power_of_both(a: Int, b: Int, exponent: Int) {
  claim power(a * b, exponent) == power(a, exponent) * power(b, exponent)
}

proof fn rest_is_filed(
  before: Map<Positive, Rests>,
  after: Map<Positive, Rests>,
  term: Term,
  y: Int,
) {
  require term.cycles.size > 0

  spec length = term.cycles[0].length
  spec count = term.cycles[0].count
  spec rest = Term { cycles: term.cycles[1..], coefficient: term.coefficient }
  spec rests = entries_for(before, length)

  require after.has(length), after[length].has(count)
  require identical(after.entry_list(), map_with_entry(before.entry_list(), length, after[length]))
  require identical(after[length].entry_list(), map_with_entry(rests, count, after[length][count]))
  require identical(after[length][count], (map_get(rests, count) else []) + [rest])

  claim all_rests_at(after.entry_list(), y)
    == all_rests_at(before.entry_list(), y) + term_at(term.cycles, term.coefficient, y)

  big.exponents_add(y, count, cycles_in(rest.cycles))
  prove term_at(term.cycles, term.coefficient, y)
    == power(y, count) * term_at(rest.cycles, rest.coefficient, y)
  map_sum_with(before.entry_list(), length, after[length], entry => rests_at(entry.value, y))
  map_sum_with(
    rests,
    count,
    after[length][count],
    entry => power(y, entry.key) * total_at(entry.value, y),
  )
}

spec fn entries_for(all: Map<Positive, Rests>, length: Positive) -> [MapEntry<Size, List<Term>>] {
  if all.get(length) is some(rests) { rests.entry_list() } else { [] }
}

proof fn spans_move_down(copies: Span, each_copy: Span, length: Int, count: Int, lower: Int) {
  claim without(copies, length, count)
      .times(each_copy)
      .plus(each_copy.times(exactly(length)).times(exactly(count - lower)))
    == without(copies, length, lower).times(each_copy)
}
