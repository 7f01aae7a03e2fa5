// The symmetries of each basic shape, as a polynomial with one term for each cycle type. A term's
// coefficient says how many of the symmetries have that type.

import big { Nat, power }
import ../arithmetic/numbers { divide_exactly, falling_factorial, nat }
import ../polynomial/cycle_type { CycleType, Positive, combine, lengths_in, positions_in, uniform }
import ../polynomial/polynomial { Polynomial, exactly }
import ../specs/reorderings as sums {
  by_longest_cycles, layouts, reordered_on, with_cycles_up_to, with_exactly,
}
import ../specs/substitution { Point, monomial_on, monomials_multiply, term_on }

pub fn identity(size: Size) -> Polynomial {
  claim result.spans(exactly(size))

  Polynomial.single(uniform(1, size), nat(1))
}

// A rotation's cycles all have one length, which divides the size.
pub fn rotations(size: Positive) -> Polynomial {
  claim result.spans(exactly(size))

  var tally = Polynomial.zero()
  for divisor in divisors(size) {
    tally.add_term(uniform(divisor.value, size / divisor.value), nat(divisor.totient))
  }

  tally
}

// A ring has as many reflections as positions. Each swaps pairs of positions, and fixes those that
// are on its axis.
pub fn rotations_and_reflections(size: Positive) -> Polynomial {
  claim result.spans(exactly(size))

  var tally = rotations(size)
  half = size / 2
  if size % 2 == 1 {
    tally.add_term(combine(uniform(1, 1), uniform(2, half)), nat(size))
  } else {
    tally.add_term(combine(uniform(1, 2), uniform(2, half - 1)), nat(half))
    tally.add_term(uniform(2, half), nat(half))
  }

  tally
}

// Cycles that have been chosen so far, and the number of ways to lay them out on the positions. No
// cycle that's chosen later is longer than `longest`.
data Partial { cycle_type: CycleType, free: Size, longest: Size, ways: Nat }

spec fn Partial.chosen_on(self, x: Point) -> Int { term_on(@cycle_type, @ways, x) }

// What the terms that it leads to will add up to.
spec fn Partial.value_on(self, size: Int, x: Point) -> Int {
  @chosen_on(x) * with_cycles_up_to(@free, @longest, size + 1, x)
}

spec fn pending_on(pending: [Partial], size: Int, x: Point) -> Int {
  pending.sum(partial => partial.value_on(size, x))
}

spec fn all_fill(pending: [Partial], size: Int) -> Bool {
  every partial in pending { positions_in(partial.cycle_type) + partial.free == size }
}

// There's a term for each way to write the size as a sum of cycle lengths. They're chosen longest
// first, and the positions that are still free at the end stay where they are.
pub fn reorderings(size: Size) -> Polynomial {
  claim result.spans(exactly(size))
  claim every x: Point { result.value_on(x) == reordered_on(size, x) }

  var tally = Polynomial.zero()
  var pending: List<Partial> = [Partial { cycle_type: [], free: size, longest: size, ways: nat(1) }]
  prove every x: Point { pending_on(pending, size, x) == reordered_on(size, x) } by {
    sums.both_sums_agree(size, size, size + 1, x)
  }

  while pending.pop() is some(partial) {
    invariant tally.spans(exactly(size)) and all_fill(pending, size)
    invariant every x: Point {
      tally.value_on(x) + pending_on(pending, size, x) == reordered_on(size, x)
    }

    finished = combine(uniform(1, partial.free), partial.cycle_type)
    prove every x: Point {
      term_on(finished, partial.ways, x)
        == partial.chosen_on(x) * with_cycles_up_to(partial.free, 1, size + 1, x)
    } by {
      cycles_are_added(finished, 1, partial.free, partial.cycle_type, x)
    }

    tally.add_term(finished, partial.ways)
    longest = max(min(partial.longest, partial.free), 1)
    for length in 2..longest + 1 {
      invariant all_fill(pending, size)
      invariant every x: Point {
        tally.value_on(x) + pending_on(pending, size, x) + partial.value_on(size, x)
          == reordered_on(size, x)
            + partial.chosen_on(x) * with_cycles_up_to(partial.free, length - 1, size + 1, x)
      }

      add_cycles(partial, length, size, edit pending)
    }

    prove every x: Point {
      with_cycles_up_to(partial.free, longest, size + 1, x)
        == with_cycles_up_to(partial.free, partial.longest, size + 1, x)
    } by {
      if longest < partial.longest {
        sums.no_longer_cycle_fits(partial.free, longest, partial.longest, size + 1, x)
      }
    }
  }

  tally
}

// Adds a Partial for each number of cycles of this length that fits.
fn add_cycles(partial: Partial, length: Positive, size: Size, edit pending: List<Partial>) {
  proved require length >= 2, all_fill([partial], size)
  claim if all_fill(old pending, size) { all_fill(pending, size) }
  claim every x: Point {
    pending_on(pending, size, x)
        + partial.chosen_on(x) * with_cycles_up_to(partial.free, length - 1, size + 1, x)
      == pending_on(old pending, size, x)
        + partial.chosen_on(x) * with_cycles_up_to(partial.free, length, size + 1, x)
  }

  prove every x: Point {
    by_longest_cycles(partial.free, length, 1, size + 1, x)
        == with_cycles_up_to(partial.free, length - 1, size + 1, x)
      and by_longest_cycles(partial.free, length, partial.free / length + 1, size + 1, x)
        == with_cycles_up_to(partial.free, length, size + 1, x)
  } by {
    sums.one_more_count(partial.free, length, 0, size + 1, x)
    sums.no_more_cycles_fit(partial.free, length, partial.free / length + 1, size + 1, size + 1, x)
  }

  var ways = partial.ways, free = partial.free
  for count in 1..partial.free / length + 1 {
    invariant (if all_fill(old pending, size) { all_fill(pending, size) })
      and free == partial.free - length * (count - 1)
    invariant ways.value() == partial.ways.value() * layouts(partial.free, length, count - 1)
    invariant every x: Point {
      pending_on(pending, size, x)
          + partial.chosen_on(x) * with_cycles_up_to(partial.free, length - 1, size + 1, x)
        == pending_on(old pending, size, x)
          + partial.chosen_on(x) * by_longest_cycles(partial.free, length, count, size + 1, x)
    }

    // A cycle may start at any of its positions, and equally long cycles come in any order.
    proof sums.one_more_cycle(partial.free, length, count)
    ways = divide_exactly(ways.mul(falling_factorial(free, length)), nat(length * count))
    prove ways.value() * (length * count)
      == partial.ways.value() * layouts(partial.free, length, count) * (length * count)
    prove ways.value() == partial.ways.value() * layouts(partial.free, length, count)
    free -= length
    next = Partial {
      cycle_type: combine(uniform(length, count), partial.cycle_type),
      free,
      longest: length - 1,
      ways,
    }

    prove every x: Point {
      next.value_on(size, x)
          + partial.chosen_on(x) * by_longest_cycles(partial.free, length, count, size + 1, x)
        == partial.chosen_on(x) * by_longest_cycles(partial.free, length, count + 1, size + 1, x)
    } by {
      cycles_are_added(next.cycle_type, length, count, partial.cycle_type, x)
      prove next.value_on(size, x)
        == partial.chosen_on(x) * with_exactly(partial.free, length, count, size + 1, x)
    }

    pending.push(next)
  }
}

proof fn cycles_are_added(
  both: CycleType,
  length: Positive,
  count: Size,
  others: CycleType,
  x: Point,
) {
  require is_permutation(lengths_in(both), lengths_in(uniform(length, count)) + lengths_in(others))
  claim monomial_on(both, x) == power(x.variable(length), count) * monomial_on(others, x)

  monomials_multiply(both, uniform(length, count), others, x)
}

// Euler's totient of a divisor is the number of rotations whose cycles have that length.
data Divisor { value: Positive, totient: Positive }

// Builds the divisors from the prime factors, which gives their totients too.
fn divisors(number: Positive) -> List<Divisor> {
  claim all_divide(result, number)

  var found: List<Divisor> = [Divisor { value: 1, totient: 1 }]
  factors = prime_factors(number)
  for at, factor in factors {
    invariant all_divide(found, product_of(factors[..at]))

    spec before = product_of(factors[..at])
    spec after = product_of(factors[..at + 1])

    // The divisors that were found already divide the larger product too.
    prove every divisor in found { after % divisor.value == 0 }

    for divisor in copy found {
      invariant all_divide(found, after)

      for exponent in 0..factor.exponent {
        lower = factor.prime.pow(exponent)
        value = divisor.value * lower * factor.prime
        proof multiple_still_divides(divisor.value, before, factor, exponent + 1)
        found.push(Divisor { value, totient: divisor.totient * lower * (factor.prime - 1) })
      }
    }
  }

  found
}

data Factor { prime: Positive, exponent: Size }

// Returns each prime that divides the number, with its exponent.
fn prime_factors(number: Positive) -> List<Factor> {
  claim product_of(result) == number

  var factors = List<Factor>(), rest: Positive = number, candidate = 2
  while candidate <= rest / candidate {
    invariant product_of(factors) * rest == number

    var exponent: Size = 0
    while rest % candidate == 0 {
      invariant product_of(factors) * candidate.power(exponent) * rest == number
      decreases rest

      exponent += 1
      rest /= candidate
    }

    if exponent > 0 { factors.push(Factor { prime: candidate, exponent }) }
    candidate += 1
  }

  if rest > 1 { factors.push(Factor { prime: rest, exponent: 1 }) }
  factors
}

spec fn product_of(factors: [Factor]) -> Int {
  claim result >= 1

  last = factors.last() else return 1
  product_of(factors[..factors.size - 1]) * last.prime.power(last.exponent)
}

spec fn all_divide(found: [Divisor], number: Int) -> Bool {
  every divisor in found { number % divisor.value == 0 }
}

proof fn multiple_still_divides(divisor: Int, number: Int, factor: Factor, exponent: Int) {
  require divisor >= 1, number >= 1, number % divisor == 0, 0 <= exponent <= factor.exponent
  claim (number * factor.prime.power(factor.exponent)) % (divisor * factor.prime.power(exponent))
    == 0

  power_of_sum(factor.prime, exponent, factor.exponent - exponent)
}
