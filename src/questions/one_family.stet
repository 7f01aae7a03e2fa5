// The shortcuts for one family that's all used, which splits the positions into unnamed kinds.
//
// A large family has too many renamings to go through. But it can often be refused from a quotient,
// and it can be counted if it has nearly a color for each position.

import big { Nat }
import ../overflow/one_family_quotient { quotient_for }
import ../polynomial/cycle_type { Positive }
import ../structure/structure { Structure }
import ./family_amounts { Question }

// The quotient's work grows with the square of the positions, and with the copies in a group. Past
// this many of either, looking could take far longer than counting a small family does.
const most_positions = 1000

// Both shortcuts recurse into each outer part of a nest, as any count does, but they need several
// times as much stack for each level. It runs out at about 25,000.
const most_levels = 10_000

// Says whether just one of the families has any colors.
pub fn is_alone(sizes: [Int]) -> Bool { sizes.count(size => size > 0) == 1 }

// Says whether the ways to split the positions, divided by the symmetries, are too many for an Int.
pub fn plainly_overflows(structure: Structure, colors: Positive) -> Bool {
  spec tree = structure.tree()
  spec exact = quotient_for(tree, colors)

  claim if result { exact.top > ((1 << 63) - 1) * exact.bottom }
  claim if not result and tree.is_within(most_positions) and tree.levels() <= most_levels {
    exact.top < (1 << 63) * exact.bottom
  }

  colors <= structure.positions()
    and structure.is_within(most_positions)
    and structure.levels() <= most_levels
    and one_family_quotient.plainly_overflows(structure, colors)
}

// Returns none if the positions outnumber the colors by more than two. Otherwise nearly every color
// is used once, and since those have no names, they might as well be one color.
pub fn count_with_few_to_spare(structure: Structure, colors: Size) -> Nat? {
  proved require colors >= 2

  if structure.positions() > colors + 2 or structure.levels() > most_levels { return none }

  divisions: List<List<List<Int>>> = [
    [[colors]],
    [[2], [colors - 1]],
    [[3], [colors - 1]],
    [[2, 2], [colors - 2]],
  ]

  var total = Nat.zero()
  for amounts in divisions {
    total = total.add(family_amounts.count(structure, Question(amounts)))
  }

  total
}
