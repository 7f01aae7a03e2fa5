// Counts the distinct ways to color a structure, when those that a symmetry turns into each other
// are the same. It lists no colorings, and works from the structure's cycle index (Pólya's method).
//
//     necklaces = symmetry.ring(6).count(2)  // 14

pub module

import big { Nat }
import ./src/numbers { divide_exactly, nat }
import ./src/polynomial { Polynomial }
import ./src/shapes

// A structure's symmetries, summarized as a polynomial with fractions for coefficients. It's kept
// in lowest terms, so two are `==` exactly when they're the same polynomial.
pub type CycleIndex {
  numerator: Polynomial,
  pub readonly denominator: Nat,

  // How many positions the structure has.
  pub readonly positions: Size,
}

pub CycleIndex is Equal

pub type Colors = Int where it >= 0

// Positions in a fixed order, with no symmetry.
pub fn row(size: Size) -> CycleIndex { average(shapes.identity(size), size) }

// Positions in a circle that can be rotated, but not turned over, like seats at a round table.
pub fn ring(size: Size) -> CycleIndex {
  if size == 0 { row(0) } else { average(shapes.rotations(size), size) }
}

// Returns the number of distinct arrangements in which each position has one of this many colors.
// They needn't all be used. The time and memory grow with the number of digits in the answer.
pub fn CycleIndex.big_count(self, colors: Colors) -> Nat {
  divide_exactly(@numerator.evaluate(nat(colors)), @denominator)
}

// Turns a tally of symmetries into their cycle index, by dividing by how many there are.
fn average(take tally: Polynomial, positions: Size) -> CycleIndex {
  symmetry_count = tally.evaluate(nat(1))
  in_lowest_terms(tally, symmetry_count, positions)
}

fn in_lowest_terms(take numerator: Polynomial, denominator: Nat, positions: Size) -> CycleIndex {
  factor = numerator.common_factor(denominator)
  if factor == nat(1) { return CycleIndex { numerator, denominator, positions } }

  CycleIndex {
    numerator: numerator.divided_by(factor),
    denominator: divide_exactly(denominator, factor),
    positions,
  }
}
