// Shows that the colorings for all the ways of dividing the positions add up to all the colorings.
// It's all for claims, and none of it is compiled.

import big { power }
import ../polynomial/cycle_type { copies_of, lengths_in }
import ../polynomial/polynomial { Polynomial, Span, exactly, term_at, term_with }
import ./colorings { are_positive, colorings, is_used_up, spend }

// An amount for each color.
pub spec data Division { amounts: List<Int> }

pub spec fn is_division(amounts: [Int], colors: Int, span: Span) -> Bool {
  amounts.size == colors and span.has(amounts.sum()) and every amount in amounts { amount >= 0 }
}

// The list has each way to divide a number of positions in the span among the colors, exactly once.
pub spec fn lists_each_division(divisions: [List<Int>], colors: Int, span: Span) -> Bool {
  (every amounts in divisions { is_division(amounts, colors, span) }) and every division: Division {
    if is_division(division.amounts, colors, span) {
      divisions.count(amounts => amounts == division.amounts) == 1
    }
  }
}

// An example, so that a slip above can't leave the lemmas below about no list at all.
pub proof fn two_positions_have_three_divisions() {
  claim lists_each_division([[0, 2], [1, 1], [2, 0]], 2, exactly(2))
}

pub proof fn divisions_cover_polynomial(
  polynomial: Polynomial,
  divisions: [List<Int>],
  colors: Int,
  span: Span,
) {
  require colors >= 0, polynomial.spans(span), lists_each_division(divisions, colors, span)
  claim divisions.sum(amounts => polynomial.with_amounts(amounts)) == polynomial.value_at(colors)

  terms = polynomial.terms.entry_list()
  prove every term in terms {
    term_at(term.key, term.value, colors)
      == divisions.sum(amounts => term_with(term.key, term.value, amounts))
  } by {
    divisions_cover_cycles(lengths_in(term.key), divisions, colors, span)
    sum_scaled(
      divisions,
      term.value.value(),
      amounts => colorings(lengths_in(term.key), amounts),
      amounts => term_with(term.key, term.value, amounts),
    )
  }

  sum_by_rows_or_columns(
    divisions,
    terms,
    (amounts, term) => term_with(term.key, term.value, amounts),
    amounts => polynomial.with_amounts(amounts),
    term => term_at(term.key, term.value, colors),
  )
}

proof fn divisions_cover_cycles(lengths: [Int], divisions: [List<Int>], colors: Int, span: Span) {
  require colors >= 0,
    are_positive(lengths),
    span.has(lengths.sum()),
    lists_each_division(divisions, colors, span)
  claim divisions.sum(amounts => colorings(lengths, amounts)) == power(colors, lengths.size)

  nothing = copies_of(0, colors)
  divisions_cover_the_rest(lengths, nothing, divisions, span)
  prove every amounts in divisions { minus(amounts, nothing) == amounts }
}

spec fn minus(amounts: [Int], used: [Int]) -> [Int] {
  opaque

  claim result.size == amounts.size
  claim if used.size == amounts.size {
    every i in 0..amounts.size { result[i] == amounts[i] - used[i] }
  }

  range_list(0, amounts.size).map(i => (amounts.get(i) else 0) - (used.get(i) else 0))
}

// Once some cycles have been colored, each way to color the rest belongs to exactly one division.
proof fn divisions_cover_the_rest(lengths: [Int], used: [Int], divisions: [List<Int>], span: Span) {
  require are_positive(lengths), every amount in used { amount >= 0 }
  require span.has(used.sum() + lengths.sum()), lists_each_division(divisions, used.size, span)
  claim divisions.sum(amounts => colorings(lengths, minus(amounts, used)))
    == power(used.size, lengths.size)
  decreases lengths.size

  if lengths.size == 0 {
    division = Division { amounts: used }
    prove divisions.count(amounts => amounts == division.amounts) == 1
    return
  }

  last = lengths[lengths.size - 1]
  others = lengths[..lengths.size - 1]
  colors = range_list(0, used.size)
  prove every color in colors {
    divisions.sum(amounts => colorings(others, spend(minus(amounts, used), color, last)))
      == power(used.size, others.size)
  } by {
    more_used = used.with_item_at(color, used[color] + last)
    divisions_cover_the_rest(others, more_used, divisions, span)
    prove every amounts in divisions {
      spend(minus(amounts, used), color, last) == minus(amounts, more_used)
    }

    sum_same(
      divisions,
      amounts => colorings(others, spend(minus(amounts, used), color, last)),
      amounts => colorings(others, minus(amounts, more_used)),
    )
  }

  sum_by_rows_or_columns(
    divisions,
    colors,
    (amounts, color) => colorings(others, spend(minus(amounts, used), color, last)),
    amounts => colorings(lengths, minus(amounts, used)),
    _ => power(used.size, others.size),
  )
}
