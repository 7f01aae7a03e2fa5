// Lemmas that lead from the arithmetic of fractions to the arithmetic of counts.

part of written_out

// The index's value for this many colors is the given fraction.
spec fn WrittenOut.equals_fraction(self, colors: Int, numerator: Int, denominator: Int) -> Bool {
  (if denominator > 0 { @denominator.value() > 0 })
    and @numerator_at(colors) * denominator == numerator * @denominator.value()
}

proof fn whole_fraction(
  index: WrittenOut,
  colors: Int,
  numerator: Int,
  denominator: Int,
  count: Int,
) {
  require index.equals_fraction(colors, numerator, denominator)
  require denominator > 0, numerator == count * denominator
  claim index.evaluates_to(colors, count)
}

proof fn counts_add(colors: Int, a: WrittenOut, b: WrittenOut, sum: WrittenOut) {
  spec numerator =
    a.numerator_at(colors) * b.denominator.value() + b.numerator_at(colors) * a.denominator.value()
  spec denominator = a.denominator.value() * b.denominator.value()

  require sum.equals_fraction(colors, numerator, denominator)

  claim is_sum_at(colors, a, b, sum)

  prove every m: Nat {
    every n: Nat {
      if a.evaluates_to(colors, m.value()) and b.evaluates_to(colors, n.value()) {
        sum.evaluates_to(colors, m.value() + n.value())
      }
    }
  } by {
    whole_fraction(sum, colors, numerator, denominator, m.value() + n.value())
  }
}

proof fn counts_multiply(colors: Int, a: WrittenOut, b: WrittenOut, product: WrittenOut) {
  spec numerator = a.numerator_at(colors) * b.numerator_at(colors)
  spec denominator = a.denominator.value() * b.denominator.value()

  require product.equals_fraction(colors, numerator, denominator)

  claim is_product_at(colors, a, b, product)

  prove every m: Nat {
    every n: Nat {
      if a.evaluates_to(colors, m.value()) and b.evaluates_to(colors, n.value()) {
        product.evaluates_to(colors, m.value() * n.value())
      }
    }
  } by {
    whole_fraction(product, colors, numerator, denominator, m.value() * n.value())
  }
}

proof fn counts_nest(
  colors: Int,
  outer: WrittenOut,
  inner: WrittenOut,
  nested: WrittenOut,
  numerator: Int,
  scale: Int,
) {
  spec denominator = scale * outer.denominator.value()

  require nested.equals_fraction(colors, numerator, denominator)
  require if inner.denominator.value() > 0 { scale > 0 }
  require every m: Nat {
    if inner.evaluates_to(colors, m.value()) { numerator == outer.numerator_at(m.value()) * scale }
  }

  claim is_nesting_at(colors, outer, inner, nested)

  prove every m: Nat {
    every n: Nat {
      if inner.evaluates_to(colors, m.value()) and outer.evaluates_to(m.value(), n.value()) {
        nested.evaluates_to(colors, n.value())
      }
    }
  } by {
    whole_fraction(nested, colors, numerator, denominator, n.value())
  }
}

proof fn whole_counts_add(index: WrittenOut, divisions: [List<Int>], counts: [Int]) {
  require counts.size == divisions.size
  require every at, amounts in divisions { index.evaluates_with(amounts, counts[at]) }
  claim counts.sum() * index.denominator.value()
    == divisions.sum(amounts => index.numerator.with_amounts(amounts))
  decreases counts.size

  if counts.size > 0 {
    whole_counts_add(index, divisions[..counts.size - 1], counts[..counts.size - 1])
  }
}

proof fn scaling_keeps_order(a: Int, b: Int, factor: Int) {
  require factor > 0
  claim (a >= b) == (a * factor >= b * factor)
}
