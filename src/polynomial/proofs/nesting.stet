// Lemmas for the steps of a substitution, each of which leaves the total's value as it was.

part of nesting

spec fn rest_on(length: Int, rests: Rests, count: Size, y: Point) -> Int {
  if rests.get(count) is some(terms) {
    power(y.variable(length), count) * total_on(terms, y)
  } else {
    0
  }
}

spec fn some_rests_on(length: Int, rests: Rests, counts: [Size], y: Point) -> Int {
  counts.sum(count => rest_on(length, rests, count, y))
}

proof fn horner_step(
  length: Int,
  rests: Rests,
  counts: [Size],
  y: Point,
  before: Int,
  after: Int,
  lower: Int,
) {
  require counts.size > 0, 0 <= lower <= counts[0], rests.has(counts[0])
  require before * power(y.variable(length), counts[0])
    == some_rests_on(length, rests, counts[1..], y)
  require after
    == (before + total_on(rests[counts[0]], y)) * power(y.variable(length), counts[0] - lower)
  claim after * power(y.variable(length), lower) == some_rests_on(length, rests, counts, y)

  big.exponents_add(y.variable(length), counts[0] - lower, lower)
}

proof fn every_count_is_visited(length: Int, rests: Rests, counts: [Size], y: Point) {
  require is_permutation(counts, rests.keys())
  claim some_rests_on(length, rests, counts, y) == rests_on(length, rests, y)
}

// Each term is the outer one at its index, times a factor of the denominator for each cycle that it
// has fewer than `most`.
spec fn are_scaled(
  terms: [Term],
  outer: [MapEntry<CycleType, Nat>],
  denominator: Int,
  most: Int,
) -> Bool {
  terms.size <= outer.size and every i in 0..terms.size {
    terms[i].cycles == outer[i].key
      and cycles_in(outer[i].key) <= most
      and terms[i].coefficient.value()
        == outer[i].value.value() * power(denominator, most - cycles_in(outer[i].key))
  }
}

proof fn scaling_clears_denominator(
  terms: [Term],
  outer: [MapEntry<CycleType, Nat>],
  y: Point,
  denominator: Int,
  most: Int,
) {
  require terms.size == outer.size, are_scaled(terms, outer, denominator, most)
  claim total_on(terms, y) == cleared_on(outer, y, denominator, most)
  decreases terms.size

  if terms.size > 0 {
    last = terms.size - 1
    scaling_clears_denominator(terms[..last], outer[..last], y, denominator, most)
  }
}

proof fn rest_is_filed(
  before: Map<Positive, Rests>,
  after: Map<Positive, Rests>,
  term: Term,
  y: Point,
) {
  require term.cycles.size > 0

  spec length = term.cycles[0].length
  spec count = term.cycles[0].count
  spec rest = Term { cycles: term.cycles[1..], coefficient: term.coefficient }
  spec rests = entries_for(before, length)

  require after.has(length), after[length].has(count)
  require identical(after.entry_list(), map_with_entry(before.entry_list(), length, after[length]))
  require identical(after[length].entry_list(), map_with_entry(rests, count, after[length][count]))
  require identical(after[length][count], (map_get(rests, count) else []) + [rest])

  claim all_rests_on(after.entry_list(), y)
    == all_rests_on(before.entry_list(), y) + term_on(term.cycles, term.coefficient, y)

  first_cycles_factor_out(term.cycles, y)
  prove term_on(term.cycles, term.coefficient, y)
    == power(y.variable(length), count) * term_on(rest.cycles, rest.coefficient, y)
  map_sum_with(
    before.entry_list(),
    length,
    after[length],
    entry => rests_on(entry.key, entry.value, y),
  )
  entry_is_set(rests, length, count, after[length][count], y)
}

proof fn entry_is_set(
  rests: [MapEntry<Size, List<Term>>],
  length: Int,
  count: Size,
  terms: List<Term>,
  y: Point,
) {
  claim map_with_entry(rests, count, terms).sum(entry => filed_on(length, entry, y))
    == rests.sum(entry => filed_on(length, entry, y)) + power(y.variable(length), count) * (
      total_on(terms, y) - total_on(map_get(rests, count) else [], y)
    )

  map_sum_with(rests, count, terms, entry => filed_on(length, entry, y))
}

spec fn entries_for(all: Map<Positive, Rests>, length: Positive) -> [MapEntry<Size, List<Term>>] {
  if all.get(length) is some(rests) { rests.entry_list() } else { [] }
}

proof fn spans_move_down(copies: Span, copy_span: Span, length: Int, count: Int, lower: Int) {
  claim without(copies, length, count)
      .times(copy_span)
      .plus(copy_span.times(exactly(length)).times(exactly(count - lower)))
    == without(copies, length, lower).times(copy_span)
}
