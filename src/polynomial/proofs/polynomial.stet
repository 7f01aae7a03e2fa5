// The binomial theorem.

part of polynomial

// The first `limit` terms of (a + b)^exponent, by rising powers of b.
spec fn expansion(limit: Int, exponent: Int, a: Int, b: Int) -> Int {
  decreases limit

  if limit <= 0 { return 0 }
  taken = limit - 1
  expansion(taken, exponent, a, b)
    + binomial(exponent, taken) * power(a, exponent - taken) * power(b, taken)
}

proof fn expansion_follows_pascal(limit: Int, exponent: Int, a: Int, b: Int) {
  require exponent >= 1, limit <= exponent + 1
  claim expansion(limit, exponent, a, b)
    == a * expansion(limit, exponent - 1, a, b) + b * expansion(limit - 1, exponent - 1, a, b)
  decreases limit

  if limit > 0 {
    expansion_follows_pascal(limit - 1, exponent, a, b)
    taken = limit - 1
    if taken < exponent {
      prove power(a, exponent - taken) == a * power(a, exponent - 1 - taken)
    }
  }
}

proof fn binomial_theorem(exponent: Int, a: Int, b: Int) {
  require exponent >= 0
  claim binomial(exponent, exponent) == 1
  claim expansion(exponent + 1, exponent, a, b) == power(a + b, exponent)
  decreases exponent

  if exponent > 0 {
    binomial_theorem(exponent - 1, a, b)
    expansion_follows_pascal(exponent + 1, exponent, a, b)
  }
}
