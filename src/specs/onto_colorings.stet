// Says what a polynomial's count in all of its colors is, and shows that inclusion and exclusion
// gives it. It's all for claims, and none of it is compiled.

import big { Nat, power }
import ../arithmetic/numbers { binomial }
import ../polynomial/cycle_type { CycleType, cycles_in }
import ../polynomial/polynomial { sum_at }

// The ways to give each cycle a color, so that each `required` color is used. The `optional` colors
// needn't be, and once a color has been used it's one of those.
pub spec fn ways_using(cycles: Int, required: Int, optional: Int) -> Int {
  decreases cycles

  if cycles <= 0 {
    return if required == 0 { 1 } else { 0 }
  }

  required * ways_using(cycles - 1, required - 1, optional + 1)
    + optional * ways_using(cycles - 1, required, optional)
}

// The sum, over the terms, of the coefficient times the ways to use every color on its cycles.
pub spec fn sum_using_all(terms: [MapEntry<CycleType, Nat>], colors: Int) -> Int {
  terms.sum(term => term.value.value() * ways_using(cycles_in(term.key), colors, 0))
}

// Inclusion and exclusion for one term, as far as the colorings that allow `steps - 1` of the
// required colors. Those are added, and the signs alternate back from there.
spec fn alternating(cycles: Int, required: Int, optional: Int, steps: Int) -> Int {
  decreases steps

  if steps <= 0 { return 0 }
  binomial(required, steps - 1) * power(optional + steps - 1, cycles)
    - alternating(cycles, required, optional, steps - 1)
}

pub spec fn sum_alternating(terms: [MapEntry<CycleType, Nat>], colors: Int, steps: Int) -> Int {
  terms.sum(term => term.value.value() * alternating(cycles_in(term.key), colors, 0, steps))
}

pub proof fn sum_takes_a_step(terms: [MapEntry<CycleType, Nat>], colors: Int, allowed: Int) {
  require allowed >= 0
  claim sum_alternating(terms, colors, allowed + 1)
    == binomial(colors, allowed) * sum_at(terms, allowed) - sum_alternating(terms, colors, allowed)
  decreases terms.size

  if terms.size > 0 { sum_takes_a_step(terms[..terms.size - 1], colors, allowed) }
}

pub proof fn sum_ends_using_all(terms: [MapEntry<CycleType, Nat>], colors: Int) {
  require colors >= 0
  claim sum_alternating(terms, colors, colors + 1) == sum_using_all(terms, colors)
  decreases terms.size

  last = terms.last() else return
  sum_ends_using_all(terms[..terms.size - 1], colors)
  inclusion_and_exclusion(cycles_in(last.key), colors, 0)
}

proof fn inclusion_and_exclusion(cycles: Int, required: Int, optional: Int) {
  require cycles >= 0, required >= 0
  claim alternating(cycles, required, optional, required + 1)
    == ways_using(cycles, required, optional)
  decreases cycles

  if cycles == 0 {
    if required > 0 { binomials_cancel(required, optional, required + 1) }
  } else {
    one_more_cycle(cycles - 1, required, optional, required + 1)
    inclusion_and_exclusion(cycles - 1, required, optional)
    if required > 0 {
      inclusion_and_exclusion(cycles - 1, required - 1, optional + 1)
    }
  }
}

proof fn binomials_cancel(required: Int, optional: Int, steps: Int) {
  require required > 0
  claim alternating(0, required, optional, steps) == binomial(required - 1, steps - 1)
  decreases steps

  if steps > 0 { binomials_cancel(required, optional, steps - 1) }
}

proof fn one_more_cycle(cycles: Int, required: Int, optional: Int, steps: Int) {
  require cycles >= 0, required >= 0
  claim alternating(cycles + 1, required, optional, steps)
    == required * alternating(cycles, required - 1, optional + 1, steps - 1)
      + optional * alternating(cycles, required, optional, steps)
  decreases steps

  if steps > 0 {
    one_more_cycle(cycles, required, optional, steps - 1)
    one_is_chosen_first(required, steps - 1)
  }
}

proof fn one_is_chosen_first(total: Int, chosen: Int) {
  claim chosen * binomial(total, chosen) == total * binomial(total - 1, chosen - 1)
}

proof fn ways_are_bounded(cycles: Int, required: Int, optional: Int) {
  require cycles >= 0, required >= 0, optional >= 0
  claim 0 <= ways_using(cycles, required, optional) <= power(required + optional, cycles)
  claim if cycles < required { ways_using(cycles, required, optional) == 0 }
  decreases cycles

  if cycles > 0 {
    ways_are_bounded(cycles - 1, required, optional)
    if required > 0 { ways_are_bounded(cycles - 1, required - 1, optional + 1) }
  }
}

pub proof fn sum_is_bounded(terms: [MapEntry<CycleType, Nat>], colors: Int) {
  require colors >= 0
  claim sum_using_all(terms, colors) <= sum_at(terms, colors)
  claim if every term in terms { cycles_in(term.key) < colors } {
    sum_using_all(terms, colors) == 0
  }

  decreases terms.size

  last = terms.last() else return
  sum_is_bounded(terms[..terms.size - 1], colors)
  ways_are_bounded(cycles_in(last.key), colors, 0)
}

proof fn ways_are_many(cycles: Int, required: Int, optional: Int) {
  require 0 <= required <= cycles, optional >= 0
  claim ways_using(cycles, required, optional)
    >= max(required, 1) * power(required + optional, cycles - required)
  decreases cycles

  if cycles == 0 { return }
  ways_are_bounded(cycles - 1, required, optional)
  if required > 0 {
    ways_are_many(cycles - 1, required - 1, optional + 1)
  } else {
    ways_are_many(cycles - 1, 0, optional)
  }
}

// With enough cycles, a fixed share of the colorings use every color. With fewer, there aren't many
// colorings.
proof fn share_uses_all(cycles: Int, colors: Int) {
  require cycles >= 0, colors >= 1
  claim power(colors, cycles) <= power(colors, colors - 1) * (ways_using(cycles, colors, 0) + 1)

  if cycles >= colors {
    ways_are_many(cycles, colors, 0)
    big.exponents_add(colors, colors - 1, cycles - colors + 1)
  } else {
    ways_are_bounded(cycles, colors, 0)
    big.exponents_add(colors, cycles, colors - 1 - cycles)
  }
}

pub proof fn share_of_sum_uses_all(terms: [MapEntry<CycleType, Nat>], colors: Int) {
  require colors >= 1
  claim sum_at(terms, colors)
    <= power(colors, colors - 1) * (sum_using_all(terms, colors) + sum_at(terms, 1))
  decreases terms.size

  last = terms.last() else return
  share_of_sum_uses_all(terms[..terms.size - 1], colors)
  share_uses_all(cycles_in(last.key), colors)
  numbers.powers_of_one(cycles_in(last.key))

  // Without these steps, the proof takes a long search.
  (earlier, cycles, weight) = (terms[..terms.size - 1], cycles_in(last.key), last.value.value())
  prove sum_at(terms, 1) == sum_at(earlier, 1) + weight
  prove sum_using_all(terms, colors)
    == sum_using_all(earlier, colors) + weight * ways_using(cycles, colors, 0)
}
