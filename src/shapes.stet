// The symmetries of each basic shape, as a polynomial with one term for each cycle type. A term's
// coefficient says how many of the symmetries have that type.

import ./cycle_type { Positive, uniform }
import ./numbers { nat }
import ./polynomial { Polynomial }

pub fn identity(size: Size) -> Polynomial { Polynomial.single(uniform(1, size), nat(1)) }

// A rotation's cycles all have one length, which divides the size.
pub fn rotations(size: Positive) -> Polynomial {
  var tally = Polynomial.zero()
  for divisor in divisors(size) {
    tally.add_term(uniform(divisor.value, size / divisor.value), nat(divisor.totient))
  }

  tally
}

// Euler's totient of a divisor is the number of rotations whose cycles have that length.
data Divisor { value: Positive, totient: Positive }

// Builds the divisors from the prime factors, which gives their totients too.
fn divisors(number: Positive) -> List<Divisor> {
  var found: List<Divisor> = [Divisor { value: 1, totient: 1 }]
  for prime, exponent in prime_factors(number) {
    for divisor in copy found {
      for power in 0..exponent {
        lower = prime.pow(power)
        value = divisor.value * lower * prime
        found.push(Divisor { value, totient: divisor.totient * lower * (prime - 1) })
      }
    }
  }

  found
}

// Returns each prime that divides the number, with its exponent.
fn prime_factors(number: Positive) -> Map<Int, Int> {
  var exponents = Map<Int, Int>(), rest: Int = number, candidate = 2
  while candidate <= rest / candidate {
    decreases (rest, rest - candidate)

    if rest % candidate == 0 {
      exponents.increment(candidate)
      rest /= candidate
    } else {
      candidate += 1
    }
  }

  if rest > 1 { exponents.increment(rest) }
  exponents
}
