// Which pieces of an arrangement matter to a question about amounts.

import ../polynomial/cycle_type { Positive }
import ../structure/structure { Structure, Visit }
import ./cells { Cell }

// How many positions there are of each color, or of each kind of color.
pub trait Amounts {
  size(self) -> Int
  is_within(self, other: Self) -> Bool
  shrunk(self, factor: Positive) -> Self  // It rounds down.
}

// A piece of an arrangement can't have more of a color than the whole has. Nor can it fall short of
// its own most positions by more than the whole does, which is the `slack`. Cells have to be
// sorted.
pub data Bounds<A: Amounts = Cell> { amounts: A, slack: Size }

// Says whether these amounts matter, in a piece that has at most `most` positions.
pub fn Bounds.admit(self, piece: A, most: Size) -> Bool {
  piece.is_within(@amounts) and piece.size() >= most - @slack
}

// The bounds for each of several copies that are alike.
pub fn Bounds.shrunk(self, copies: Positive) -> Bounds<A> {
  Bounds { amounts: @amounts.shrunk(copies), slack: @slack / copies }
}

// A sum's smaller side has used up some of the slack already. Where that leaves less than none, the
// part can't be in the arrangement, so it needn't be worked out.
pub fn slacks_for(
  structure: Structure,
  visits: [Visit],
  most_held: Size,
  slack: Size,
) -> Map<Size, Int> {
  var slacks = Map<Size, Int>()
  for visit in reverse visits {
    part = structure.part(visit.at)
    left_over = slacks.get_or_insert(visit.at, slack)
    for input in part.inputs() {
      used = if part.step is :sum(_, _) {
        (part.most - structure.part(input).most) * most_held
      } else {
        0
      }

      edit most = slacks.get_or_insert(input, -1)
      most = max(most, left_over - used)
    }
  }

  slacks
}
