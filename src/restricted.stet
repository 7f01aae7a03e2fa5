// Counts a structure's arrangements for given amounts, from its polynomial or part by part.

import big { Nat }
import ./amounts as given_amounts { total_of }
import ./budget { Budget }
import ./by_parts
import ./cells { Cell, cell }

import ./estimates
import ./structure { Structure }
import ./writing { write_out, write_out_within }

// If `must_fit` is true, this may return none for a count that's plainly too large for an Int.
pub fn count(structure: Structure, amounts: [Int], must_fit: Bool) -> Nat? {
  proved require every amount in amounts { amount >= 0 }

  total = total_of(amounts) else return Nat.zero()

  // A sum's alternatives are counted separately, so those of other sizes cost nothing.
  var counts = Map<Size, Nat>()
  for visit in structure.visits_to_alternatives() {
    part = structure.part(visit.at)
    counts[visit.at] = if not part.fewest <= total <= part.most {
      Nat.zero()
    } else if part.step is :sum(left, right) {
      counts[left].add(counts[right])
    } else {
      try count_alternative(structure, visit.at, amounts, must_fit)
    }

    for at in visit.finished { counts.swap_remove(at) }
  }

  counts[structure.root]
}

// Either way may be hopeless where the other takes no time: 10 teams of 10 have too many terms, and
// a ring of a million has too many cells. So they take turns, each with a few times the budget that
// the other has just been found to need.
fn count_alternative(structure: Structure, root: Size, amounts: [Int], must_fit: Bool) -> Nat? {
  proved require every amount in amounts { amount >= 0 }

  three = as_cell(amounts) else {
    written = write_out(structure, root)
    if must_fit and written.plainly_overflows_with(amounts) { return none }
    return written.big_count_with(amounts)
  }

  var limit = 100_000.0
  loop {
    {
      var budget = Budget(limit)
      written = write_out_within(structure, root, edit budget)
      if must_fit and written.plainly_overflows_with(amounts) { return none }
      budget.spend(estimates.to_count(written.numerator, three))
      return written.big_count_with(amounts)
    } catch over {
      limit = 3.0 * over.needed
    }

    {
      var budget = Budget(limit)
      return by_parts.count(structure, root, three, edit budget)
    } catch over {
      limit = 3.0 * over.needed
    }
  }
}

// Returns none if more than three colors are used.
fn as_cell(amounts: [Int]) -> Cell? {
  used = amounts.filter(amount => amount > 0)
  if used.size > 3 { return none }
  three = used + List.filled(3 - used.size, 0)
  cell(three[0], three[1], three[2]).sorted()
}
