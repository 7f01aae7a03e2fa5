// Counts a structure's arrangements for given amounts, from its polynomial or part by part.

part proofs/alternatives

import big { Nat }
import ./amounts as given_amounts { total_of }
import ./budget { Budget }
import ./by_parts
import ./cells { Cell, cell }
import ./estimates
import ./structure { Structure }
import ./tree { Tree }
import ./writing { write_out, write_out_within, written }

pub fn count(structure: Structure, amounts: [Int]) -> Nat {
  proved require every amount in amounts { amount >= 0 }
  claim is_count(result, structure.tree(), amounts)
  claim if not structure.tree().span().has(amounts.sum()) { result.value() == 0 }

  proof other_sizes_count_nothing(structure.tree(), amounts)
  total = total_of(amounts) else return Nat.zero()
  if not structure.part(structure.root).can_fill(total) { return Nat.zero() }

  // A sum's alternatives are counted separately, so those of other sizes cost nothing.
  var counts = Map<Size, Nat>()
  kept_whole = structure.sums_to_keep_whole(total)
  for visit in structure.visits_to_alternatives(kept_whole) {
    invariant every at, count in counts { is_count(count, structure.tree_at(at), amounts) }

    part = structure.part(visit.at)
    found = if not part.can_fill(total) {
      proof other_sizes_count_nothing(structure.tree_at(visit.at), amounts)
      Nat.zero()
    } else if part.step is :sum(left, right) and not kept_whole.has(visit.at) {
      sum = counts[left].add(counts[right])
      proof counts_add(
        counts[left],
        counts[right],
        structure.tree_at(left),
        structure.tree_at(right),
        amounts,
      )
      sum
    } else {
      count_alternative(structure, visit.at, amounts)
    }

    prove is_count(found, structure.tree_at(visit.at), amounts)
    counts[visit.at] = found
    for at in visit.finished { counts.swap_remove(at) }
  }

  counts[structure.root]
}

// Either way may be hopeless where the other takes no time: 10 teams of 10 have too many terms, and
// a ring of a million has too many cells. So they take turns, each with a few times the budget that
// the other has just been found to need.
fn count_alternative(structure: Structure, root: Size, amounts: [Int]) -> Nat {
  proved require every amount in amounts { amount >= 0 }
  claim is_count(result, structure.tree_at(root), amounts)

  three = as_cell(amounts) else return write_out(structure, root).big_count_with(amounts)
  proof unused_colors_change_nothing(structure.tree_at(root), amounts, [
    three.red,
    three.green,
    three.blue,
  ])
  var limit = 100_000.0
  loop {
    {
      var budget = Budget(limit)
      whole = write_out_within(structure, root, edit budget)
      budget.spend(estimates.to_count(whole.numerator, three))
      return whole.big_count_with(amounts)
    } catch over {
      limit = 3.0 * over.needed
    }

    {
      var budget = Budget(limit)
      return by_parts.count(structure, root, three, edit budget)
    } catch over {
      limit = 3.0 * over.needed
    }
  }
}

// Returns the amounts in rising order, or none if more than three colors are used.
fn as_cell(amounts: [Int]) -> Cell? {
  claim if result is some(three) {
    use_same_amounts(amounts, [three.red, three.green, three.blue])
  }

  match amounts.filter(amount => amount > 0).sorted() {
    [] => cell(0, 0, 0)
    [blue] => cell(0, 0, blue)
    [green, blue] => cell(0, green, blue)
    [red, green, blue] => cell(red, green, blue)
    else => none
  }
}
