// How one symmetry cycles the positions, which is one monomial of a cycle index.

pub type Positive = Int where 1 <= it <= 1 << 56

// `count` cycles of `length` positions each. It's written a3^2 for two cycles of three.
pub data Cycles { length: Positive, count: Positive }

// Each length comes at most once, shortest first, so that equal monomials are equal lists.
pub type CycleType = List<Cycles>

// Returns the cycle type that has `count` cycles of one length, and no others.
pub fn uniform(length: Positive, count: Size) -> CycleType {
  claim positions_in(result) == length * count
  claim lengths_in(result) == copies_of(length, count)

  if count == 0 { [] } else { [Cycles { length, count }] }
}

// Returns the cycles of both together, which is the product of the two monomials.
pub fn combine(left: [Cycles], right: [Cycles]) -> CycleType {
  claim cycles_in(result) == cycles_in(left) + cycles_in(right)
  claim positions_in(result) == positions_in(left) + positions_in(right)
  claim is_permutation(lengths_in(result), lengths_in(left) + lengths_in(right))

  var both = CycleType(), i: Size = 0, j: Size = 0
  both.reserve(left.size + right.size)
  while i < left.size and j < right.size {
    invariant positions_in(both) == positions_in(left[..i]) + positions_in(right[..j])
    invariant every length: Positive {
      cycles_of(both, length) == cycles_of(left[..i], length) + cycles_of(right[..j], length)
    }

    if left[i].length < right[j].length {
      both.push(left[i])
      i += 1
    } else if right[j].length < left[i].length {
      both.push(right[j])
      j += 1
    } else {
      both.push(Cycles { length: left[i].length, count: left[i].count + right[j].count })
      i += 1
      j += 1
    }
  }

  both.extend(left[i..])
  both.extend(right[j..])
  proof same_counts_same_lengths(both, left, right)
  both
}

// Returns `times` copies of these cycles, which is a power of the monomial.
pub fn repeat(cycle_type: [Cycles], times: Positive) -> CycleType {
  claim cycles_in(result) == cycles_in(cycle_type) * times
  claim positions_in(result) == positions_in(cycle_type) * times

  cycle_type.map(cycles => Cycles { ..cycles, count: cycles.count * times })
}

// Returns these cycles, each made `factor` times as long.
pub fn stretch(cycle_type: [Cycles], factor: Positive) -> CycleType {
  claim cycles_in(result) == cycles_in(cycle_type)
  claim positions_in(result) == positions_in(cycle_type) * factor

  cycle_type.map(cycles => Cycles { ..cycles, length: cycles.length * factor })
}

pub fn cycle_count(cycle_type: [Cycles]) -> Size { cycle_type.sum(cycles => cycles.count) }

pub fn position_count(cycle_type: [Cycles]) -> Size {
  cycle_type.sum(cycles => cycles.length * cycles.count)
}

// The usual order of monomials: higher powers of a1 first, then of a2, and so on.
pub fn comes_before(left: [Cycles], right: [Cycles]) -> Bool {
  for at, ours in left {
    theirs = right.get(at) else return true
    if ours.length != theirs.length { return ours.length < theirs.length }
    if ours.count != theirs.count { return ours.count > theirs.count }
  }

  false
}

// The same as `cycle_count`, with no limit, for claims.
pub spec fn cycles_in(cycle_type: [Cycles]) -> Int { cycle_type.sum(cycles => cycles.count) }

// The same as `position_count`, with no limit.
pub spec fn positions_in(cycle_type: [Cycles]) -> Int {
  cycle_type.sum(cycles => cycles.length * cycles.count)
}

// How many cycles have one position.
pub spec fn fixed_in(cycle_type: [Cycles]) -> Int {
  claim 0 <= result <= cycles_in(cycle_type)

  cycle_type.sum(cycles => if cycles.length == 1 { cycles.count } else { 0 })
}

pub proof fn longer_cycles_have_more_positions(cycle_type: [Cycles]) {
  claim cycles_in(cycle_type) <= positions_in(cycle_type)
  claim if cycles_in(cycle_type) == fixed_in(cycle_type) {
    positions_in(cycle_type) == fixed_in(cycle_type)
  }

  decreases cycle_type.size

  if cycle_type.size > 0 {
    longer_cycles_have_more_positions(cycle_type[..cycle_type.size - 1])
  }
}

// The length of each cycle, so a1^2 a3 gives [1, 1, 3].
pub spec fn lengths_in(cycle_type: [Cycles]) -> [Int] {
  claim every length in result { 1 <= length <= 1 << 56 }
  claim result.size == cycles_in(cycle_type) and result.sum() == positions_in(cycle_type)

  last = cycle_type.last() else return []
  lengths_in(cycle_type[..cycle_type.size - 1]) + copies_of(last.length, last.count)
}

pub spec fn copies_of(item: Int, count: Int) -> [Int] {
  claim result.size == max(count, 0) and result.sum() == item * result.size
  claim every i in 0..result.size { result[i] == item }
  decreases count

  if count <= 0 { [] } else { copies_of(item, count - 1) + [item] }
}

spec fn cycles_of(cycle_type: [Cycles], length: Int) -> Int {
  cycle_type.sum(cycles => if cycles.length == length { cycles.count } else { 0 })
}

proof fn lengths_are_counted(cycle_type: [Cycles], length: Int) {
  claim lengths_in(cycle_type).count_of(length) == cycles_of(cycle_type, length)
  decreases cycle_type.size

  if cycle_type.last() is some(last) {
    lengths_are_counted(cycle_type[..cycle_type.size - 1], length)
  }
}

proof fn same_counts_same_lengths(both: [Cycles], left: [Cycles], right: [Cycles]) {
  require every length: Positive {
    cycles_of(both, length) == cycles_of(left, length) + cycles_of(right, length)
  }

  claim is_permutation(lengths_in(both), lengths_in(left) + lengths_in(right))

  joined = lengths_in(left) + lengths_in(right)
  prove every length in lengths_in(both) + joined {
    lengths_in(both).count_of(length) == joined.count_of(length)
  } by {
    lengths_are_counted(left, length)
    lengths_are_counted(right, length)
  }
}
