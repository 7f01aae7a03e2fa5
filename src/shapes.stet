// The symmetries of each basic shape, as a polynomial with one term for each cycle type. A term's
// coefficient says how many of the symmetries have that type.

import big { Nat }
import ./cycle_type { CycleType, Positive, combine, uniform }
import ./numbers { divide_exactly, falling_factorial, nat }
import ./polynomial { Polynomial }

pub fn identity(size: Size) -> Polynomial { Polynomial.single(uniform(1, size), nat(1)) }

// A rotation's cycles all have one length, which divides the size.
pub fn rotations(size: Positive) -> Polynomial {
  var tally = Polynomial.zero()
  for divisor in divisors(size) {
    tally.add_term(uniform(divisor.value, size / divisor.value), nat(divisor.totient))
  }

  tally
}

// A ring has as many reflections as positions. Each swaps pairs of positions, and fixes those that
// are on its axis.
pub fn rotations_and_reflections(size: Positive) -> Polynomial {
  var tally = rotations(size)
  half = size / 2
  if size % 2 == 1 {
    tally.add_term(combine(uniform(1, 1), uniform(2, half)), nat(size))
  } else {
    tally.add_term(combine(uniform(1, 2), uniform(2, half - 1)), nat(half))
    tally.add_term(uniform(2, half), nat(half))
  }

  tally
}

// Cycles that have been chosen so far, and the number of ways to lay them out on the positions.
data Partial { cycle_type: CycleType, free: Size, ways: Nat }

// There's a term for each way to write the size as a sum of cycle lengths. They're chosen longest
// first, and the positions that are still free at the end stay where they are.
pub fn reorderings(size: Size) -> Polynomial {
  var tally = Polynomial.zero()
  var pending: List<Partial> = [Partial { cycle_type: [], free: size, ways: nat(1) }]
  while pending.pop() is some(partial) {
    tally.add_term(combine(uniform(1, partial.free), partial.cycle_type), partial.ways)

    longest = if partial.cycle_type.first() is some(shortest) { shortest.length - 1 } else { size }
    for length in 2..=min(longest, partial.free) {
      var ways = partial.ways, free = partial.free
      for count in 1..=partial.free / length {
        // A cycle may start at any of its positions, and equally long cycles come in any order.
        ways = divide_exactly(ways.mul(falling_factorial(free, length)), nat(length * count))
        free -= length
        cycle_type = combine(uniform(length, count), partial.cycle_type)
        pending.push(Partial { cycle_type, free, ways })
      }
    }
  }

  tally
}

// Euler's totient of a divisor is the number of rotations whose cycles have that length.
data Divisor { value: Positive, totient: Positive }

// Builds the divisors from the prime factors, which gives their totients too.
fn divisors(number: Positive) -> List<Divisor> {
  var found: List<Divisor> = [Divisor { value: 1, totient: 1 }]
  for prime, exponent in prime_factors(number) {
    for divisor in copy found {
      for power in 0..exponent {
        lower = prime.pow(power)
        value = divisor.value * lower * prime
        found.push(Divisor { value, totient: divisor.totient * lower * (prime - 1) })
      }
    }
  }

  found
}

// Returns each prime that divides the number, with its exponent.
fn prime_factors(number: Positive) -> Map<Int, Int> {
  var exponents = Map<Int, Int>(), rest: Int = number, candidate = 2
  while candidate <= rest / candidate {
    decreases (rest, rest - candidate)

    if rest % candidate == 0 {
      exponents.increment(candidate)
      rest /= candidate
    } else {
      candidate += 1
    }
  }

  if rest > 1 { exponents.increment(rest) }
  exponents
}
