// Counts the colorings in two colors, when the first is used a required number of times.
//
// The second color takes whatever the first leaves, so it only matters how many positions the first
// has, and not which cycles. There are far fewer amounts than there are ways to choose cycles.

part proofs/two_colors

import big { Nat }
import ../arithmetic/numbers { Binomials, binomial }
import ../specs/colorings {
  are_positive, colorings, impossible_amounts, order_of_cycles_is_ignored, spend,
}
import ./cycle_type { Cycles, copies_of, lengths_in, positions_in }
import ./polynomial { Polynomial, exactly, sum_with_amounts }

// A term, or what's left of it once its shortest cycles have been factored out.
data Term { cycles: [Cycles], coefficient: Nat }

// `ways[i]` is for giving the first color `fewest + i` positions.
data Tally { fewest: Size, ways: List<Nat> }

// Returns the sum, over the terms, of the coefficient times the number of ways to give the first
// color `amount` positions, and the second the rest of them.
pub fn split(polynomial: Polynomial, amount: Size, rest: Size, edit binomials: Binomials) -> Nat {
  proved require polynomial.spans(exactly(amount + rest))
  claim result.value() == polynomial.with_amounts([amount, rest])

  var terms = List<Term>()
  for cycles, coefficient in polynomial.terms {
    invariant all_have(terms, amount + rest)
    invariant total_splits(terms, amount) + sum_with_amounts(_rest.entry_list(), [amount, rest])
      == polynomial.with_amounts([amount, rest])

    terms.push(Term { cycles, coefficient })
  }

  tally(terms, amount + rest, amount, amount, edit binomials).ways[0]
}

// Counts the ways for each amount from `fewest` to `most`. Terms that have the same shortest cycles
// are added up before those are colored, so they share the work.
fn tally(
  terms: [Term],
  positions: Size,
  fewest: Size,
  most: Size,
  edit binomials: Binomials,
) -> Tally {
  proved require all_have(terms, positions), fewest <= most <= positions
  claim result.fewest == fewest and result.ways.size == most - fewest + 1
  claim result.is_of(terms)
  decreases positions

  if positions == 0 {
    var total = Nat.zero()
    for at, term in terms {
      invariant total.value() == total_splits(terms[..at], 0)

      // With no cycles left there's one way to split them. The search is long without this step.
      prove lengths_in(term.cycles).size == 0 and splits(lengths_in(term.cycles), 0) == 1
      total = total.add(term.coefficient)
    }

    return Tally { fewest, ways: [total] }
  }

  var ways = List.filled(most - fewest + 1, Nat.zero())
  groups = terms.group_by(term => term.cycles.first())
  prove every at in 0..ways.size {
    groups_splits(groups.entry_list(), fewest + at) == total_splits(terms, fewest + at)
  } by {
    sum_by_groups(
      terms,
      term => term.cycles.first(),
      groups,
      term => term_splits(term, fewest + at),
    )
  }

  for _, group in groups {
    invariant ways.size == most - fewest + 1 and every at in 0..ways.size {
      ways[at].value() + groups_splits(_rest.entry_list(), fewest + at)
        == total_splits(terms, fewest + at)
    }

    shortest = group[0].cycles[0]
    covered = shortest.length * shortest.count
    rests = group.map(term => Term { cycles: term.cycles[1..], coefficient: term.coefficient })
    proof shortest_is_factored_out(group, shortest, rests, positions)

    // allow(deep-input): There's a level for each distinct length in one cycle type.
    longer = tally(
      rests,
      positions - covered,
      max(fewest - covered, 0),
      min(most, positions - covered),
      edit binomials,
    )

    spec before = ways
    for at in 0..ways.size {
      invariant ways.size == before.size and every i in 0..ways.size {
        ways[i].value()
          == before[i].value() + if i < at { total_splits(group, fewest + i) } else { 0 }
      }

      proof tally_is_extended(group, shortest, rests, positions, longer, fewest + at)
      add_ways(edit ways[at], fewest + at, shortest, longer, edit binomials)
    }
  }

  Tally { fewest, ways }
}

// Adds the ways to make up `amount` from some of the `shortest` cycles and some `longer` ones.
fn add_ways(
  edit total: Nat,
  amount: Size,
  shortest: Cycles,
  longer: Tally,
  edit binomials: Binomials,
) {
  proved require longer.fewest <= amount
  claim total.value()
    == (old total).value()
      + taking_under(shortest.count + 1, shortest.length, shortest.count, longer, amount)

  beyond = amount - longer.fewest
  fewest = max(beyond - (longer.ways.size - 1), 0).ceil_div(shortest.length)
  most = min(shortest.count, beyond / shortest.length)
  proof others_add_nothing(0, fewest, shortest.length, shortest.count, longer, amount)
  proof others_add_nothing(
    most + 1,
    max(fewest, most + 1),
    shortest.length,
    shortest.count,
    longer,
    amount,
  )
  proof others_add_nothing(
    most + 1,
    shortest.count + 1,
    shortest.length,
    shortest.count,
    longer,
    amount,
  )
  for taken in fewest..most + 1 {
    invariant total.value()
      == (old total).value() + taking_under(taken, shortest.length, shortest.count, longer, amount)

    ways = longer.ways[beyond - taken * shortest.length]

    // Long cycles can't make up most amounts, and a large binomial coefficient is costly.
    if not ways.is_zero() {
      total = total.add(ways.mul(binomials.choose(shortest.count, taken)))
    }
  }
}

// The claims are written in terms of these definitions, which are never compiled.

// The ways to color the cycles so that the first color has `amount` positions.
spec fn splits(lengths: [Int], amount: Int) -> Int {
  colorings(lengths, [amount, lengths.sum() - amount])
}

spec fn term_splits(term: Term, amount: Int) -> Int {
  term.coefficient.value() * splits(lengths_in(term.cycles), amount)
}

spec fn total_splits(terms: [Term], amount: Int) -> Int {
  terms.sum(term => term_splits(term, amount))
}

spec fn groups_splits(groups: [MapEntry<Cycles?, List<Term>>], amount: Int) -> Int {
  groups.sum(group => total_splits(group.value, amount))
}

spec fn all_have(terms: [Term], positions: Int) -> Bool {
  every term in terms { positions_in(term.cycles) == positions }
}

spec fn Tally.is_of(self, terms: [Term]) -> Bool {
  every at in 0..@ways.size { @ways[at].value() == total_splits(terms, @fewest + at) }
}

spec fn Tally.ways_for(self, amount: Int) -> Int {
  if 0 <= amount - @fewest < @ways.size { @ways[amount - @fewest].value() } else { 0 }
}

// The ways to make up the amount with fewer than `limit` of `count` cycles of one length.
spec fn taking_under(limit: Int, length: Int, count: Int, longer: Tally, amount: Int) -> Int {
  decreases limit

  if limit <= 0 { return 0 }
  taken = limit - 1
  taking_under(taken, length, count, longer, amount)
    + longer.ways_for(amount - taken * length) * binomial(count, taken)
}
