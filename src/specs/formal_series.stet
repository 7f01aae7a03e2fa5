// Polynomials in x, y and z as plain lists of monomials, which are never merged or cut short.
// It's all for claims, and none of it is compiled.
//
// A list is read in two ways. Its coefficients are the counts that the code works out. Its value at
// a probe is a number, for which the prover knows the laws of algebra. Two lists that have the same
// values have the same coefficients, so those laws carry over.

part proofs/formal_series

import big { power }

// The powers of x, y and z. A difference of two may be negative.
pub spec data Powers { red: Int, green: Int, blue: Int }

pub spec fn powers(red: Int, green: Int, blue: Int) -> Powers { Powers { red, green, blue } }

pub spec fn Powers.size(self) -> Int { @red + @green + @blue }

pub spec fn Powers.is_natural(self) -> Bool { @red >= 0 and @green >= 0 and @blue >= 0 }

pub spec fn Powers.plus(self, other: Powers) -> Powers {
  powers(@red + other.red, @green + other.green, @blue + other.blue)
}

pub spec fn Powers.minus(self, other: Powers) -> Powers {
  powers(@red - other.red, @green - other.green, @blue - other.blue)
}

pub spec fn Powers.stretched(self, factor: Int) -> Powers {
  powers(@red * factor, @green * factor, @blue * factor)
}

pub spec fn Powers.is_within(self, other: Powers) -> Bool {
  @red <= other.red and @green <= other.green and @blue <= other.blue
}

// The least, the middle one and the most.
pub spec fn Powers.sorted(self) -> Powers {
  least = min(@red, min(@green, @blue))
  most = max(@red, max(@green, @blue))
  powers(least, @size() - least - most, most)
}

pub proof fn stretching_keeps_order(at: Powers, factor: Int) {
  require factor >= 1
  claim at.stretched(factor).sorted() == at.sorted().stretched(factor)
}

pub spec data Item { powers: Powers, weight: Int } where powers.is_natural() and weight >= 0

pub spec fn coefficient(list: [Item], at: Powers) -> Int {
  claim result >= 0
  claim if not at.is_natural() { result == 0 }

  list.sum(item => if item.powers == at { item.weight } else { 0 })
}

// The coefficient that the product of the lists has.
pub spec fn convolution(left: [Item], right: [Item], at: Powers) -> Int {
  left.sum(item => item.weight * coefficient(right, at.minus(item.powers)))
}

pub spec fn are_same(left: [Item], right: [Item]) -> Bool {
  every at: Powers { coefficient(left, at) == coefficient(right, at) }
}

// Puts `base` to the power `scales.red` for x, and likewise for y and z.
pub spec data Probe { base: Int, scales: Powers } where scales.is_natural()

pub spec fn Probe.stretched(self, factor: Int) -> Probe {
  require factor >= 0

  Probe { base: @base, scales: @scales.stretched(factor) }
}

pub spec fn Probe.exponent(self, of: Powers) -> Int {
  claim if of.is_natural() { result >= 0 }

  @scales.red * of.red + @scales.green * of.green + @scales.blue * of.blue
}

pub spec fn Item.value(self, probe: Probe) -> Int {
  @weight * power(probe.base, probe.exponent(@powers))
}

pub spec fn value(list: [Item], probe: Probe) -> Int { list.sum(item => item.value(probe)) }

pub spec fn have_same_values(left: [Item], right: [Item]) -> Bool {
  every probe: Probe { value(left, probe) == value(right, probe) }
}

pub spec fn constant(weight: Int) -> [Item] {
  require weight >= 0
  claim every probe: Probe { value(result, probe) == weight }
  claim every at: Powers {
    coefficient(result, at) == if at == powers(0, 0, 0) { weight } else { 0 }
  }

  [Item { powers: powers(0, 0, 0), weight }]
}

// x + y + z
pub spec fn position() -> [Item] {
  claim every at: Powers {
    coefficient(result, at) == Int(at.is_natural() and at.size() == 1)
  }

  cycle(1)
}

// The same, with each to this power.
pub spec fn cycle(length: Int) -> [Item] {
  require length >= 0

  [
    Item { powers: powers(length, 0, 0), weight: 1 },
    Item { powers: powers(0, length, 0), weight: 1 },
    Item { powers: powers(0, 0, length), weight: 1 },
  ]
}

pub spec fn Item.times(self, other: Item) -> Item {
  Item { powers: @powers.plus(other.powers), weight: @weight * other.weight }
}

pub proof fn item_values_multiply(left: Item, right: Item, probe: Probe) {
  claim left.times(right).value(probe) == left.value(probe) * right.value(probe)

  big.exponents_add(probe.base, probe.exponent(left.powers), probe.exponent(right.powers))
}

pub spec fn shifted(list: [Item], by: Item) -> [Item] {
  opaque

  claim every at: Powers {
    coefficient(result, at) == by.weight * coefficient(list, at.minus(by.powers))
  }

  decreases list.size

  last = list.last() else return []
  shifted(list[..list.size - 1], by) + [by.times(last)]
}

proof fn shifted_value(list: [Item], by: Item, probe: Probe) {
  claim value(shifted(list, by), probe) == by.value(probe) * value(list, probe)
  decreases list.size

  if list.last() is some(last) {
    shifted_value(list[..list.size - 1], by, probe)
    item_values_multiply(by, last, probe)
  }
}

pub spec fn times(left: [Item], right: [Item]) -> [Item] {
  opaque

  claim every at: Powers { coefficient(result, at) == convolution(left, right, at) }
  decreases left.size

  last = left.last() else return []
  times(left[..left.size - 1], right) + shifted(right, last)
}

pub proof fn values_multiply(left: [Item], right: [Item], probe: Probe) {
  about value(times(left, right), probe)
  claim value(times(left, right), probe) == value(left, probe) * value(right, probe)

  decreases left.size

  if left.last() is some(last) {
    values_multiply(left[..left.size - 1], right, probe)
    shifted_value(right, last, probe)
  }
}

pub spec fn plus(left: [Item], right: [Item]) -> [Item] {
  opaque

  claim every at: Powers {
    coefficient(result, at) == coefficient(left, at) + coefficient(right, at)
  }

  claim every probe: Probe {
    value(result, probe) == value(left, probe) + value(right, probe)
  }

  left + right
}

pub spec fn scaled(list: [Item], factor: Int) -> [Item] {
  opaque

  require factor >= 0
  claim every at: Powers { coefficient(result, at) == factor * coefficient(list, at) }
  claim every probe: Probe { value(result, probe) == factor * value(list, probe) }

  times(constant(factor), list)
}

pub spec fn raised(list: [Item], exponent: Int) -> [Item] {
  opaque

  claim every probe: Probe { value(result, probe) == power(value(list, probe), exponent) }
  decreases exponent

  if exponent <= 0 { constant(1) } else { times(list, raised(list, exponent - 1)) }
}

// Puts x to this power for x, and likewise for y and z.
pub spec fn stretched(list: [Item], factor: Int) -> [Item] {
  opaque

  require factor >= 1
  claim every probe: Probe { value(result, probe) == value(list, probe.stretched(factor)) }
  claim every at: Powers {
    coefficient(result, at)
      == if at.is_multiple_of(factor) { coefficient(list, at.shrunk(factor)) } else { 0 }
  }

  decreases list.size

  last = list.last() else return []
  stretched(list[..list.size - 1], factor)
    + [Item { ..last, powers: last.powers.stretched(factor) }]
}

pub spec fn Powers.shrunk(self, factor: Int) -> Powers {
  require factor >= 1

  powers(@red / factor, @green / factor, @blue / factor)
}

pub spec fn Powers.is_multiple_of(self, factor: Int) -> Bool {
  require factor >= 1

  @shrunk(factor).stretched(factor) == self
}
