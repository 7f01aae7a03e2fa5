// Counts of arrangements by their amounts of three colors, as a polynomial in x, y and z.
//
// Swapping two colors changes no count, so only sorted cells are kept. Each operation works out the
// cells that its bounds admit, and says nothing of the others.

import big { Nat }
import ../arithmetic/numbers { divide_exactly, nat }
import ../polynomial/cycle_type { Positive }
import ../specs/agreement { agree, is_at_most, is_symmetric }
import ../specs/formal_series { Item, Powers, are_same, coefficient, scaled }
import ./bounds { Bounds }
import ./cells { Cell, admits, cell, cell_for }

// `most` is the number of positions in the largest arrangement, even if that one isn't kept.
pub type Series {
  pub readonly ways: Map<Cell, Nat>,
  pub readonly sizes: Set<Int>,  // The numbers of positions that the cells have
  pub readonly most: Size,
}
  claim every cell, _ in @ways {
    cell.is_sorted() and cell.size() <= @most and @sizes.has(cell.size())
  }

  claim every _, count in @ways { count.value() > 0 }

pub data Monomial { cell: Cell, ways: Nat }

pub fn Series.zero(most: Size) -> Series {
  claim result.most == most and result.ways.is_empty()

  Series { ways: Map(), sizes: Set(), most }
}

pub fn Series.constant(ways: Nat) -> Series {
  claim result.most == 0 and are_same(result.formal(), formal_series.constant(ways.value()))

  var constant = Series.zero(0)
  constant.put(cell(0, 0, 0), ways)
  constant
}

// One position, which has any one of the colors: x + y + z.
pub fn Series.position() -> Series {
  claim result.most == 1 and are_same(result.formal(), formal_series.position())

  var position = Series.zero(1)
  position.put(cell(0, 0, 1), nat(1))
  position
}

pub fn Series.is_position(self) -> Bool {
  claim if result { @most == 1 and are_same(@formal(), formal_series.position()) }

  @most == 1 and not @ways.has(cell(0, 0, 0)) and @at(cell(0, 0, 1)) == nat(1)
}

pub fn Series.at(self, cell: Cell) -> Nat {
  claim result.value() == @ways_for(cell.powers())

  @ways.get(cell.sorted()) else Nat.zero()
}

// A count of 0 isn't kept.
pub fn Series.put(edit self, cell: Cell, take ways: Nat) {
  proved require cell.is_sorted(), cell.size() <= @most
  claim @most == old @most
  claim every other: Cell {
    @kept(other)
      == if other == cell and (old ways).value() > 0 {
        (old ways).value()
      } else {
        (old self).kept(other)
      }
  }

  if ways.is_zero() { return }
  @sizes.add(cell.size())
  @ways[cell] = ways
}

// Returns a monomial for each order of each cell.
pub fn Series.monomials(self) -> List<Monomial> {
  claim are_same(items_of(result), @formal())
  claim every monomial in result {
    monomial.ways.value() > 0 and @sizes.has(monomial.cell.size())
  }

  var monomials = List<Monomial>()
  for sorted, ways in @ways {
    invariant every at: Powers {
      coefficient(items_of(monomials), at) + ways_among(_rest.entry_list(), at)
        == ways_among(@ways.entry_list(), at)
    }

    orders = sorted.orders()
    spec before = monomials
    for done, cell in orders {
      invariant every at: Powers {
        coefficient(items_of(monomials), at)
          == coefficient(items_of(before), at)
            + ways.value() * orders[..done].count(order => order.powers() == at)
      }

      monomials.push(Monomial { cell, ways })
    }
  }

  proof @each_cell_is_kept_once()
  monomials
}

pub fn Series.add(edit self, other: Series) {
  claim @most == max(old @most, other.most)
  claim are_same(@formal(), formal_series.plus((old self).formal(), other.formal()))

  @most = max(@most, other.most)
  for cell, ways in other.ways {
    invariant @most == max(old @most, other.most)
    invariant every any_cell: Cell {
      @kept(any_cell)
        == (old self).kept(any_cell) + if _rest.has(any_cell) { 0 } else { other.kept(any_cell) }
    }

    @put(cell, @at(cell).add(ways))
  }
}

// Returns the cells that have fewer than `size` positions, and then the others.
pub fn Series.split_at(self, size: Int) -> (Series, Series) {
  claim result.0.most == @most and result.1.most == @most
  claim are_same(formal_series.plus(result.0.formal(), result.1.formal()), @formal())

  var smaller = Series.zero(@most), larger = Series.zero(@most)
  for cell, ways in @ways {
    invariant smaller.most == @most and larger.most == @most
    invariant every other: Cell {
      smaller.kept(other) + larger.kept(other) == if _rest.has(other) { 0 } else { @kept(other) }
    }

    if cell.size() < size { smaller.put(cell, ways) } else { larger.put(cell, ways) }
  }

  (smaller, larger)
}

// The divisor has to divide every count.
pub fn Series.divided_by(self, divisor: Nat) -> Series {
  claim result.most == @most and are_same(scaled(result.formal(), divisor.value()), @formal())

  var quotient = Series.zero(@most)
  for cell, ways in @ways {
    invariant every other: Cell {
      if _rest.has(other) {
        quotient.kept(other) == 0
      } else {
        quotient.kept(other) * divisor.value() == @kept(other)
      }
    }

    quotient.put(cell, divide_exactly(ways, divisor))
  }

  quotient
}

// The arrangements of `copies` copies that all have to be alike.
pub fn Series.stretched(self, copies: Positive, bounds: Bounds) -> Series {
  claim result.most == @most * copies
    and result.stands_for(formal_series.stretched(@formal(), copies), bounds)

  var stretched = Series.zero(@most * copies)
  for cell, ways in @ways {
    invariant every all: Cell {
      if admits(bounds, all.powers(), stretched.most) {
        stretched.kept(all)
          == if all.share_of(copies) is some(share) and not _rest.has(share) {
            @kept(share)
          } else {
            0
          }
      }
    }

    all = cell.stretched(copies)
    prove all.is_sorted() and all.size() <= stretched.most
    prove every other: Cell { (other.share_of(copies) == cell) == (other == all) }
    if bounds.admit(all, stretched.most) { stretched.put(all, ways) }
  }

  proof cells_are_stretched(self, stretched, copies, bounds)
  stretched
}

// The claims are written in terms of these definitions, which are never compiled.

pub spec fn Series.kept(self, cell: Cell) -> Int {
  if @ways.get(cell) is some(ways) { ways.value() } else { 0 }
}

pub spec fn Series.ways_for(self, at: Powers) -> Int {
  if cell_for(at.sorted()) is some(cell) { @kept(cell) } else { 0 }
}

// The whole polynomial, with every order of each cell.
pub spec fn Series.formal(self) -> [Item] {
  opaque

  claim every at: Powers { coefficient(result, at) == @ways_for(at) } by {
    @each_cell_is_kept_once()
  }

  claim is_symmetric(result) and is_at_most(result, @most)

  in_every_order(@ways.entry_list())
}

pub spec fn Series.stands_for(self, list: [Item], bounds: Bounds) -> Bool {
  agree(@formal(), list, @most, bounds)
}

pub spec fn Monomial.item(self) -> Item { Item { powers: @cell.powers(), weight: @ways.value() } }

pub spec fn items_of(monomials: [Monomial]) -> [Item] { monomials.map(monomial => monomial.item()) }

spec fn ways_among(entries: [MapEntry<Cell, Nat>], at: Powers) -> Int {
  entries.sum(entry => if entry.key.powers() == at.sorted() { entry.value.value() } else { 0 })
}

spec fn in_every_order(entries: [MapEntry<Cell, Nat>]) -> [Item] {
  opaque

  claim every at: Powers { coefficient(result, at) == ways_among(entries, at) }
  decreases entries.size

  last = entries.last() else return []
  earlier = in_every_order(entries[..entries.size - 1])
  if last.key.is_sorted() {
    formal_series.plus(earlier, spread(last.key, last.value.value()))
  } else {
    earlier
  }
}

spec fn spread(sorted: Cell, weight: Int) -> [Item] {
  opaque

  require sorted.is_sorted(), weight >= 0
  claim every at: Powers {
    coefficient(result, at) == if sorted.powers() == at.sorted() { weight } else { 0 }
  }

  sorted.orders().map(order => Item { powers: order.powers(), weight })
}

proof fn Series.each_cell_is_kept_once(self) {
  claim every at: Powers { ways_among(@ways.entry_list(), at) == @ways_for(at) }
}

proof fn cells_are_stretched(base: Series, stretched: Series, copies: Positive, bounds: Bounds) {
  require stretched.most == base.most * copies
  require every all: Cell {
    if admits(bounds, all.powers(), stretched.most) {
      stretched.kept(all) == if all.share_of(copies) is some(share) { base.kept(share) } else { 0 }
    }
  }

  claim stretched.stands_for(formal_series.stretched(base.formal(), copies), bounds)

  agreement.stretches_agree_alike(base.formal(), base.formal(), copies, base.most, bounds)
  prove every at: Powers {
    if agreement.matters(at, stretched.most, bounds) {
      stretched.ways_for(at) == coefficient(formal_series.stretched(base.formal(), copies), at)
    }
  } by {
    formal_series.stretching_keeps_order(at.shrunk(copies), copies)
    prove at.is_multiple_of(copies) == at.sorted().is_multiple_of(copies)
    if at.is_multiple_of(copies) {
      prove at.shrunk(copies).sorted() == at.sorted().shrunk(copies)
    }

    if cell_for(at.sorted()) is some(all) { prove admits(bounds, all.powers(), stretched.most) }
  }
}
