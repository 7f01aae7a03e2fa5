// Counts the colorings that use each color a required number of times.
//
// A symmetry leaves a coloring unchanged when each of its cycles is all one color. So the colors
// take turns to claim whole cycles, and a polynomial tracks the cycles that are still uncolored.
// Terms that leave the same cycles merge, so the work for the later colors is shared. The last two
// colors go together, since nothing depends on which cycles they leave each other.

part proofs/term_amounts

import big { Nat, power }
import ../arithmetic/numbers { Binomials, binomial, nat, total_of }
import ../specs/colorings {
  are_positive, colorings, impossible_amounts, last_color_or_another, last_cycle_goes_first,
  one_color_has_one_coloring, order_of_colors_is_ignored, order_of_cycles_is_ignored, spend,
  unused_colors_are_ignored,
}
import ./cycle_type {
  CycleType, Cycles, combine, copies_of, cycles_in, lengths_in, position_count, positions_in,
  uniform,
}
import ./polynomial { Polynomial, Span, exactly, sum_with_amounts }
import ./two_colors

// Returns the sum, over the terms, of the coefficient times the number of colorings with these
// amounts that a symmetry of that cycle type leaves unchanged.
pub fn unchanged_colorings(polynomial: Polynomial, amounts: [Int]) -> Nat {
  proved require polynomial.spans(Span { fewest: 0, most: 1 << 56 })
  proved require every amount in amounts { amount >= 0 }
  claim result.value() == polynomial.with_amounts(amounts)

  total = total_of(amounts) else {
    proof other_sizes_count_nothing(polynomial, Span { fewest: 0, most: 1 << 56 }, amounts)
    return Nat.zero()
  }

  var uncolored = Polynomial.zero(), binomials = Binomials()
  for cycle_type, coefficient in polynomial.terms {
    invariant uncolored.spans(exactly(total))
    invariant uncolored.with_amounts(amounts) + sum_with_amounts(_rest.entry_list(), amounts)
      == polynomial.with_amounts(amounts)

    if position_count(cycle_type) == total {
      uncolored.add_term(cycle_type, coefficient)
    } else {
      proof impossible_amounts(lengths_in(cycle_type), amounts)
    }
  }

  // A small amount leaves few choices of cycles to keep track of, so the largest are saved for
  // last.
  turns = amounts.filter(amount => amount > 0).sorted()
  proof turns_can_be_sorted(uncolored.terms.entry_list(), amounts, turns)
  if turns.size <= 1 {
    proof one_color_takes_everything(uncolored, turns)
    return uncolored.evaluate(nat(1))
  }

  last_pair = turns.size - 2
  for at in 0..last_pair {
    invariant uncolored.spans(exactly(turns[at..].sum()))
    invariant uncolored.with_amounts(turns[at..]) == polynomial.with_amounts(amounts)

    proof first_color_takes_a_turn(uncolored.terms.entry_list(), turns[at..])
    prove turns[at..][1..] == turns[at + 1..]
    spec positions = turns[at..].sum()
    prove 0 <= positions <= total and positions - turns[at] == turns[at + 1..].sum()
    uncolored = take_turn(turns[at], uncolored, edit binomials)
    prove uncolored.spans(exactly(positions - turns[at]))
  }

  prove turns[last_pair..] == [turns[last_pair], turns[last_pair + 1]]
  two_colors.split(uncolored, turns[last_pair], turns[last_pair + 1], edit binomials)
}

// Gives one color its positions in each term, and returns the cycles that are left.
fn take_turn(amount: Size, before: Polynomial, edit binomials: Binomials) -> Polynomial {
  claim every later: List<Int> {
    result.with_amounts(later) == sum_claimed(before.terms.entry_list(), amount, later)
  }

  claim every positions: Size {
    if before.spans(exactly(positions)) { result.spans(exactly(positions - amount)) }
  }

  var uncolored = Polynomial.zero()
  for cycle_type, coefficient in before.terms {
    invariant every later: List<Int> {
      uncolored.with_amounts(later) + sum_claimed(_rest.entry_list(), amount, later)
        == sum_claimed(before.terms.entry_list(), amount, later)
    }

    invariant every positions: Size {
      if before.spans(exactly(positions)) { uncolored.spans(exactly(positions - amount)) }
    }

    color_cycles(amount, cycle_type, [], coefficient, edit uncolored, edit binomials)
  }

  uncolored
}

// Gives one color exactly `amount` more positions from the `undecided` cycles, in every way that it
// can. The cycles that each way leaves over, with those already `passed` over, go in `uncolored`.
pub fn color_cycles(
  amount: Size,
  undecided: [Cycles],
  passed: [Cycles],
  ways: Nat,
  edit uncolored: Polynomial,
  edit binomials: Binomials,
) {
  spec left = exactly(positions_in(undecided) + positions_in(passed) - amount)

  claim if (old uncolored).spans(left) { uncolored.spans(left) }
  claim every later: List<Int> {
    uncolored.with_amounts(later)
      == (old uncolored).with_amounts(later)
        + ways.value() * claimed(amount, lengths_in(undecided), lengths_in(passed), later)
  }

  decreases undecided.size

  if amount == 0 {
    left_over = combine(undecided, passed)
    prove every later: List<Int> {
      colorings(lengths_in(left_over), later)
        == claimed(0, lengths_in(undecided), lengths_in(passed), later)
    } by {
      nothing_to_claim(lengths_in(undecided), lengths_in(passed), later)
      order_of_cycles_is_ignored(
        lengths_in(left_over),
        lengths_in(undecided) + lengths_in(passed),
        later,
      )
    }

    uncolored.add_term(left_over, ways)
    return
  }

  longest = undecided.last() else return
  shorter = undecided[..undecided.size - 1]
  fewest = max(amount - position_count(shorter), 0).ceil_div(longest.length)
  most = min(longest.count, amount / longest.length)
  prove every later: List<Int> {
    taking_longest(fewest, amount, undecided, passed, later) == 0
      and taking_longest(max(fewest, most + 1), amount, undecided, passed, later)
        == claimed(amount, lengths_in(undecided), lengths_in(passed), later)
  } by {
    range_is_complete(fewest, most, amount, undecided, passed, later)
  }

  for taken in fewest..most + 1 {
    invariant every later: List<Int> {
      uncolored.with_amounts(later)
        == (old uncolored).with_amounts(later)
          + ways.value() * taking_longest(taken, amount, undecided, passed, later)
    }

    left_over = combine(uniform(longest.length, longest.count - taken), passed)
    prove every later: List<Int> {
      taking_longest(taken + 1, amount, undecided, passed, later)
        == taking_longest(taken, amount, undecided, passed, later)
          + binomial(longest.count, taken) * claimed(
            amount - taken * longest.length,
            lengths_in(shorter),
            lengths_in(left_over),
            later,
          )
    } by {
      one_more_is_taken(taken, amount, undecided, passed, left_over, later)
    }

    // allow(deep-input): There's a level for each distinct length in one cycle type.
    color_cycles(
      amount - taken * longest.length,
      shorter,
      left_over,
      ways.mul(binomials.choose(longest.count, taken)),
      edit uncolored,
      edit binomials,
    )
  }
}

// The number of ways for one color to claim `amount` positions from the undecided cycles, and for
// the later colors to color what it leaves along with the cycles that it has passed over.
spec fn claimed(amount: Int, undecided: [Int], passed: [Int], later: [Int]) -> Int {
  opaque

  decreases undecided.size

  last = undecided.last() else return if amount == 0 { colorings(passed, later) } else { 0 }
  others = undecided[..undecided.size - 1]
  claimed(amount - last, others, passed, later) + claimed(amount, others, [last] + passed, later)
}

spec fn sum_claimed(terms: [MapEntry<CycleType, Nat>], amount: Int, later: [Int]) -> Int {
  terms.sum(term => term.value.value() * claimed(amount, lengths_in(term.key), [], later))
}
