// Counts a structure's arrangements for given amounts in families of colors.
//
// An arrangement can be renamed to have its amounts in the order that they were given. Then only
// colors that have the same amount can still trade places, and the count is the average, over those
// renamings, of the arrangements that each leaves unchanged.

import big { Nat }
import ../arithmetic/numbers { divide_exactly, nat }
import ../by_parts/cells { cell }
import ../by_parts/splits { Split }
import ../by_parts/trades_by_parts
import ../overflow/amounts_quotient
import ../polynomial/term_trades { Alike, unchanged_by_trades }
import ../polynomial/writing { write_out, written }
import ../polynomial/written_out { WrittenOut }
import ../specs/exact_quotient
import ../specs/tree { Tree }
import ../structure/alternatives { Additive }
import ../structure/structure { Structure }
import ../work/budget { Budget }
import ../work/quicker_way
import ./named_amounts { is_count }
import ./renamings { renaming_count }

// `renamings` is how many keep every color's amount.
pub type Question {
  pub readonly amounts: List<Int>,
  groups: List<Alike>,
  pub readonly renamings: Nat,
}
  claim @renamings.value() >= 1 and every amount in @amounts { amount >= 0 }

pub fn Question.new(families: [List<Int>]) -> Question {
  proved require every family in families {
    every amount in family { amount >= 0 }
  }

  claim result.amounts == families.flat_map(family => family)
  claim if every family in families { family.size <= 1 } { result.renamings.value() == 1 }

  groups = groups_in(families)
  sizes = groups.map(group => Int(group.colors))
  proof if every size in sizes { size <= 1 } { renamings.single_colors_have_one(sizes) }
  Question {
    amounts: families.flat_map(family => family),
    groups,
    renamings: renaming_count(sizes),
  }
}

pub fn count(structure: Structure, question: Question) -> Nat {
  claim if question.is_too_large_for(structure.tree()) { result.value() >= 1 << 63 }
  claim if question.renamings.value() == 1 { is_count(result, structure.tree(), question.amounts) }

  named = named_amounts.count(structure, question.amounts)
  if named.is_zero() or question.renamings.compare(nat(1)) == 0 { return named }

  by_trades = Trades { groups: question.groups, total: question.amounts.sum() }
  others = alternatives.add_up(structure, by_trades)
  divide_exactly(named.add(others), question.renamings)
}

// Says whether the colorings, divided by the symmetries and the renamings, are too many for an Int.
pub fn plainly_overflows(structure: Structure, question: Question) -> Bool {
  claim if result and written(structure.tree()) is not none {
    question.is_too_large_for(structure.tree())
  }

  proof exact_quotient.count_is_no_smaller(
    structure.tree(),
    question.amounts,
    ((1 << 63) - 1) * question.renamings.value(),
  )
  amounts_quotient.plainly_overflows(structure, question.amounts, question.renamings)
}

// Small amounts come first, since they leave the fewest choices of cycles to keep track of.
fn groups_in(families: [List<Int>]) -> List<Alike> {
  claim if every family in families { family.size <= 1 } {
    every group in result { group.colors == 1 }
  }

  var groups = List<Alike>()
  for family in families {
    for amount, alike in family.filter(amount => amount > 0).group_by(amount => amount) {
      groups.push(Alike { colors: alike.size, amount })
    }
  }

  groups.sorted_by(group => group.amount)
}

// Asks for the arrangements that each renaming leaves unchanged, added up over all of them but the
// one that does nothing.
data Trades { groups: [Alike], total: Size }

Trades is Additive {
  Answer = Nat

  // These answers are only tested.
  spec fn is_answer(self, _answer: Nat, _tree: Tree) -> Bool { true }

  fn positions(self) -> Size { @total }

  fn zero(self) -> Nat { Nat.zero() }

  fn plus(self, left: Nat, right: Nat) -> Nat { left.add(right) }

  fn answer_for(self, structure: Structure, part: Size) -> Nat {
    unchanged_in_alternative(structure, part, @groups, @total)
  }
}

// Only the polynomial can count four or more colors.
fn unchanged_in_alternative(
  structure: Structure,
  root: Size,
  groups: [Alike],
  positions: Size,
) -> Nat {
  if groups.sum(group => group.colors) > 3 {
    return from_polynomial(write_out(structure, root), groups)
  }

  trading = groups.first_where(group => group.colors > 1) else return Nat.zero()
  swapped = Split { moving: 2 * trading.amount, staying: positions - 2 * trading.amount }
  quicker_way.count(
    structure,
    root,
    cell(swapped.moving, 0, swapped.staying),
    from_polynomial: whole => from_polynomial(whole, groups),
    by_parts: budget => from_parts(structure, root, trading.colors, swapped, edit budget),
  )
}

// Two or three colors may trade places. `swapped` is the split when just two of them do.
fn from_parts(
  structure: Structure,
  root: Size,
  colors: Int,
  swapped: Split,
  edit budget: Budget,
) -> Nat {
  by_swap = trades_by_parts.unchanged(structure, root, 2, swapped, edit budget)
  if colors == 2 { return by_swap }

  // Three colors have three swaps, and two ways to go around.
  all_moving = Split { moving: swapped.size(), staying: 0 }
  by_turn = trades_by_parts.unchanged(structure, root, 3, all_moving, edit budget)
  by_swap.mul(nat(3)).add(by_turn.mul(nat(2)))
}

fn from_polynomial(whole: WrittenOut, groups: [Alike]) -> Nat {
  divide_exactly(unchanged_by_trades(whole.numerator, groups), whole.denominator)
}

// The count with named colors is too large for the renamings to bring it within an Int.
pub spec fn Question.is_too_large_for(self, tree: Tree) -> Bool {
  written(tree) is some(whole)
    and whole.numerator_with(@amounts)
      > ((1 << 63) - 1) * @renamings.value() * whole.denominator.value()
}
