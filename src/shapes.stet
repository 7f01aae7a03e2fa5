// The symmetries of each basic shape, as a polynomial with one term for each cycle type. A term's
// coefficient says how many of the symmetries have that type.

import big { Nat }
import ./cycle_type { CycleType, Positive, combine, positions_in, uniform }
import ./numbers { divide_exactly, falling_factorial, nat }
import ./polynomial { Polynomial, exactly }

pub fn identity(size: Size) -> Polynomial {
  claim result.spans(exactly(size))

  Polynomial.single(uniform(1, size), nat(1))
}

// A rotation's cycles all have one length, which divides the size.
pub fn rotations(size: Positive) -> Polynomial {
  claim result.spans(exactly(size))

  var tally = Polynomial.zero()
  for divisor in divisors(size) {
    tally.add_term(uniform(divisor.value, size / divisor.value), nat(divisor.totient))
  }

  tally
}

// A ring has as many reflections as positions. Each swaps pairs of positions, and fixes those that
// are on its axis.
pub fn rotations_and_reflections(size: Positive) -> Polynomial {
  claim result.spans(exactly(size))

  var tally = rotations(size)
  half = size / 2
  if size % 2 == 1 {
    tally.add_term(combine(uniform(1, 1), uniform(2, half)), nat(size))
  } else {
    tally.add_term(combine(uniform(1, 2), uniform(2, half - 1)), nat(half))
    tally.add_term(uniform(2, half), nat(half))
  }

  tally
}

// Cycles that have been chosen so far, and the number of ways to lay them out on the positions.
data Partial { cycle_type: CycleType, free: Size, ways: Nat }

spec fn all_fill(pending: [Partial], size: Int) -> Bool {
  every partial in pending { positions_in(partial.cycle_type) + partial.free == size }
}

// There's a term for each way to write the size as a sum of cycle lengths. They're chosen longest
// first, and the positions that are still free at the end stay where they are.
pub fn reorderings(size: Size) -> Polynomial {
  claim result.spans(exactly(size))

  var tally = Polynomial.zero()
  var pending: List<Partial> = [Partial { cycle_type: [], free: size, ways: nat(1) }]
  while pending.pop() is some(partial) {
    invariant tally.spans(exactly(size)) and all_fill(pending, size)

    tally.add_term(combine(uniform(1, partial.free), partial.cycle_type), partial.ways)

    longest = if partial.cycle_type.first() is some(shortest) { shortest.length - 1 } else { size }
    for length in 2..=min(longest, partial.free) {
      invariant all_fill(pending, size)

      var ways = partial.ways, free = partial.free
      for count in 1..=partial.free / length {
        invariant all_fill(pending, size) and free == partial.free - length * (count - 1)

        // A cycle may start at any of its positions, and equally long cycles come in any order.
        ways = divide_exactly(ways.mul(falling_factorial(free, length)), nat(length * count))
        free -= length
        cycle_type = combine(uniform(length, count), partial.cycle_type)
        pending.push(Partial { cycle_type, free, ways })
      }
    }
  }

  tally
}

// Euler's totient of a divisor is the number of rotations whose cycles have that length.
data Divisor { value: Positive, totient: Positive }

// Builds the divisors from the prime factors, which gives their totients too.
fn divisors(number: Positive) -> List<Divisor> {
  claim all_divide(result, number)

  var found: List<Divisor> = [Divisor { value: 1, totient: 1 }]
  factors = prime_factors(number)
  for at, factor in factors {
    invariant all_divide(found, product_of(factors[..at]))

    spec before = product_of(factors[..at])
    spec after = product_of(factors[..at + 1])

    // The divisors that were found already divide the larger product too.
    prove every divisor in found { after % divisor.value == 0 }

    for divisor in copy found {
      invariant all_divide(found, after)

      for power in 0..factor.exponent {
        lower = factor.prime.pow(power)
        value = divisor.value * lower * factor.prime
        proof multiple_still_divides(divisor.value, before, factor, power + 1)
        found.push(Divisor { value, totient: divisor.totient * lower * (factor.prime - 1) })
      }
    }
  }

  found
}

data Factor { prime: Positive, exponent: Size }

// Returns each prime that divides the number, with its exponent.
fn prime_factors(number: Positive) -> List<Factor> {
  claim product_of(result) == number

  var factors = List<Factor>(), rest: Positive = number, candidate = 2
  while candidate <= rest / candidate {
    invariant product_of(factors) * rest == number

    var exponent: Size = 0
    while rest % candidate == 0 {
      invariant product_of(factors) * candidate.power(exponent) * rest == number
      decreases rest

      exponent += 1
      rest /= candidate
    }

    if exponent > 0 { factors.push(Factor { prime: candidate, exponent }) }
    candidate += 1
  }

  if rest > 1 { factors.push(Factor { prime: rest, exponent: 1 }) }
  factors
}

spec fn product_of(factors: [Factor]) -> Int {
  claim result >= 1

  last = factors.last() else return 1
  product_of(factors[..factors.size - 1]) * last.prime.power(last.exponent)
}

spec fn all_divide(found: [Divisor], number: Int) -> Bool {
  every divisor in found { number % divisor.value == 0 }
}

proof fn multiple_still_divides(divisor: Int, number: Int, factor: Factor, power: Int) {
  require divisor >= 1, number >= 1, number % divisor == 0, 0 <= power <= factor.exponent
  claim (number * factor.prime.power(factor.exponent)) % (divisor * factor.prime.power(power)) == 0

  power_of_sum(factor.prime, power, factor.exponent - power)
}
