// The ways to rename colors within their families.
//
// Two renamings that cycle the colors alike leave equally many arrangements unchanged. So they're
// kept by kind, with a kind for each cycle type.

import big { Nat }
import ../arithmetic/numbers { common_multiple, factorial, falling_factorial, nat }
import ../polynomial/cycle_type { CycleType, Positive, combine, uniform }
import ../polynomial/polynomial { Polynomial }
import ../structure/shapes

pub type Renamings { tally: Polynomial }

pub fn Renamings.new(sizes: [Int]) -> Renamings {
  var families = Map<Int, Int>()
  for size in sizes { families.increment(size) }

  var tally = Polynomial.single([], nat(1))
  for size, count in families { tally = tally.times_power(shapes.reorderings(size), count) }

  Renamings { tally }
}

pub fn Renamings.kinds(self) -> Size { @tally.terms.size }

// How many renamings are of this kind.
pub fn Renamings.count_of(self, kind: Size) -> read Nat { @tally.terms.value_at(kind) }

// How many colors a renaming of this kind leaves as they are.
pub fn Renamings.colors_kept(self, kind: Size) -> Int {
  @tally.terms.key_at(kind).sum(cycles => if cycles.length == 1 { cycles.count } else { 0 })
}

// How many times it has to be repeated to give every color its own name back.
pub fn Renamings.period(self, kind: Size) -> Positive {
  var period = 1
  for cycles in @tally.terms.key_at(kind) { period = common_multiple(period, cycles.length) }
  period
}

// Returns the kind of renaming that comes of repeating one of this kind.
pub fn Renamings.repeated(self, kind: Size, times: Positive) -> Size {
  if times == 1 { return kind }

  var repeated = CycleType()
  for cycles in @tally.terms.key_at(kind) {
    pieces = cycles.length.gcd(times)
    repeated = combine(repeated, uniform(cycles.length / pieces, cycles.count * pieces))
  }

  @tally.terms.position(repeated) else panic("a renaming that's repeated is still a renaming")
}

// Returns how many renamings there are in all.
pub fn renaming_count(sizes: [Int]) -> Nat {
  claim result.value() == renamings_of(sizes)

  var count = nat(1)
  for size in sizes {
    if size > 1 { count = count.mul(falling_factorial(size, size)) }
  }

  count
}

pub spec fn renamings_of(sizes: [Int]) -> Int {
  claim result >= 1
  decreases sizes.size

  last = sizes.last() else return 1
  renamings_of(sizes[..sizes.size - 1]) * factorial(last)
}

pub proof fn single_colors_have_one(sizes: [Int]) {
  require every size in sizes { size <= 1 }
  claim renamings_of(sizes) == 1
  decreases sizes.size

  if sizes.size > 0 { single_colors_have_one(sizes[..sizes.size - 1]) }
}
