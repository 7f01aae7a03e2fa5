// A shape whose symmetries are listed, by how many of them have each cycle type.

import big { Nat }
import ../arithmetic/numbers { nat }
import ../polynomial/cycle_type { CycleType, cycle_count, positions_in }
import ../polynomial/polynomial { Polynomial, exactly, sum_at }
import ../specs/substitution { Point, sum_on }

// The terms are in a list because, unlike a Map, that can be part of a key.
pub type Listing { pub readonly terms: List<MapEntry<CycleType, Nat>>, pub readonly size: Size }
  where not terms.is_empty()
  claim every term in @terms { term.value.value() > 0 and positions_in(term.key) == @size }

pub fn Listing.new(tally: Polynomial, size: Size) -> Listing {
  proved require tally.spans(exactly(size))
  claim result.size == size

  Listing { terms: tally.terms.entry_list(), size }
}

pub fn Listing.tally(self) -> Polynomial {
  claim result.spans(exactly(@size))
  claim every x: Point { result.value_on(x) == sum_on(@terms, x) }

  var tally = Polynomial.zero()
  for term in @terms { tally.add_term(term.key, term.value) }

  tally
}

// Returns the colorings that each symmetry leaves unchanged, all added up.
pub fn Listing.unchanged_in(self, colors: Nat) -> Nat {
  claim result.value() == sum_at(@terms, colors.value())

  var total = Nat.zero()
  for term in @terms {
    total = total.add(term.value.mul(colors.pow(cycle_count(term.key))))
  }

  total
}

pub fn Listing.symmetry_count(self) -> Nat {
  claim result.value() == @symmetries()

  @unchanged_in(nat(1))
}

pub spec fn Listing.symmetries(self) -> Int {
  claim result > 0

  sum_at(@terms, 1)
}
