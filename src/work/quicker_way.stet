// Counts a part for given amounts from its polynomial, or else part by part, whichever is quicker.
//
// Either way may be hopeless where the other takes no time: 10 teams of 10 have too many terms, and
// a ring of a million has too many cells. So they take turns, each with a larger budget than the
// other has just been found to need.

import big { Nat }
import ../by_parts/cells { Cell }
import ../polynomial/writing { write_out_within }
import ../polynomial/written_out { WrittenOut }
import ../structure/structure { Structure }
import ./budget { Budget, OverBudget }
import ./estimates

// This is enough for a polynomial of a few hundred terms, so a small structure needs only one turn.
const first_budget = 100_000.0

// The budgets grow by this factor, so that the turns that are given up cost a few times the last.
const growth = 3.0

// `amounts` is only used to guess what counting from the polynomial would cost.
pub fn count(
  structure: Structure,
  root: Size,
  amounts: Cell,
  from_polynomial: fn(WrittenOut) -> Nat,
  by_parts: fn(edit Budget) -> Nat fails OverBudget,
) -> Nat {
  var limit = first_budget
  loop {
    {
      var budget = Budget(limit)
      whole = write_out_within(structure, root, edit budget)
      budget.spend(estimates.to_count(whole.numerator, amounts))
      return from_polynomial(whole)
    } catch over {
      limit = growth * over.needed
    }

    {
      var budget = Budget(limit)
      return by_parts(edit budget)
    } catch over {
      limit = growth * over.needed
    }
  }
}
