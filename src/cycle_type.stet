// How one symmetry cycles the positions, which is one monomial of a cycle index.

pub type Positive = Int where 1 <= it <= 1 << 56

// `count` cycles of `length` positions each. It's written a3^2 for two cycles of three.
pub data Cycles { length: Positive, count: Positive }

// Each length comes at most once, shortest first, so that equal monomials are equal lists.
pub type CycleType = List<Cycles>

// Returns the cycle type that has `count` cycles of one length, and no others.
pub fn uniform(length: Positive, count: Size) -> CycleType {
  if count == 0 { [] } else { [Cycles { length, count }] }
}

pub fn cycle_count(cycle_type: [Cycles]) -> Size { cycle_type.sum(cycles => cycles.count) }

pub fn position_count(cycle_type: [Cycles]) -> Size {
  cycle_type.sum(cycles => cycles.length * cycles.count)
}
