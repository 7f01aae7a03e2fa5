// Counts a structure's arrangements for given amounts, from its polynomial or part by part.

part proofs/named_amounts

import big { Nat }
import ../arithmetic/numbers { nat, total_of }
import ../by_parts/by_parts
import ../by_parts/cells { Cell, cell }
import ../overflow/amounts_quotient
import ../polynomial/term_amounts
import ../polynomial/writing { write_out, written }
import ../specs/tree { Tree }
import ../structure/alternatives { Additive }
import ../structure/structure { Structure }
import ../work/quicker_way

pub fn count(structure: Structure, amounts: [Int]) -> Nat {
  proved require every amount in amounts { amount >= 0 }
  claim is_count(result, structure.tree(), amounts)
  claim if not structure.tree().span().has(amounts.sum()) { result.value() == 0 }

  proof other_sizes_count_nothing(structure.tree(), amounts)
  total = total_of(amounts) else return Nat.zero()
  if not structure.part(structure.root).can_fill(total) { return Nat.zero() }

  alternatives.add_up(structure, NamedAmounts { amounts, total })
}

// Says whether the colorings, divided by the symmetries, are too many for an Int.
pub fn plainly_overflows(structure: Structure, amounts: [Int]) -> Bool {
  proved require every amount in amounts { amount >= 0 }

  amounts_quotient.plainly_overflows(structure, amounts, renamings: nat(1))
}

type NamedAmounts { amounts: [Int], total: Size }
  claim @total == @amounts.sum() and every amount in @amounts { amount >= 0 }

NamedAmounts is Additive {
  Answer = Nat

  spec fn is_answer(self, answer: Nat, tree: Tree) -> Bool { is_count(answer, tree, @amounts) }

  fn positions(self) -> Size { @total }

  fn zero(self) -> Nat {
    claim every tree: Tree {
      if not tree.span().has(@total) { is_count(result, tree, @amounts) }
    } by {
      other_sizes_count_nothing(tree, @amounts)
    }

    Nat.zero()
  }

  fn plus(self, left: Nat, right: Nat) -> Nat {
    claim every ours: Tree {
      every theirs: Tree {
        if is_count(left, ours, @amounts) and is_count(right, theirs, @amounts) {
          is_count(result, :sum(ours, theirs), @amounts)
        }
      }
    } by {
      counts_add(left, right, ours, theirs, @amounts)
    }

    left.add(right)
  }

  fn answer_for(self, structure: Structure, part: Size) -> Nat {
    count_alternative(structure, part, @amounts)
  }
}

// Only the polynomial can count four or more colors.
fn count_alternative(structure: Structure, root: Size, amounts: [Int]) -> Nat {
  proved require every amount in amounts { amount >= 0 }
  claim is_count(result, structure.tree_at(root), amounts)

  three = as_cell(amounts) else return write_out(structure, root).big_count_with(amounts)
  proof unused_colors_change_nothing(structure.tree_at(root), amounts, [
    three.red,
    three.green,
    three.blue,
  ])
  quicker_way.count(
    structure,
    root,
    three,
    from_polynomial: whole => whole.big_count_with(amounts),
    by_parts: budget => by_parts.count(structure, root, three, edit budget),
  )
}

// Returns the amounts in rising order, or none if more than three colors are used.
fn as_cell(amounts: [Int]) -> Cell? {
  claim if result is some(three) {
    use_same_amounts(amounts, [three.red, three.green, three.blue])
  }

  match amounts.filter(amount => amount > 0).sorted() {
    [] => cell(0, 0, 0)
    [blue] => cell(0, 0, blue)
    [green, blue] => cell(0, green, blue)
    [red, green, blue] => cell(red, green, blue)
    else => none
  }
}
