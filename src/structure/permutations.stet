// Symmetries that are given as lists. The item at index i is the position that i moves to.

import ../polynomial/cycle_type { CycleType, Cycles, positions_in }

pub fn is_permutation_of_positions(moves: [Int]) -> Bool {
  claim result == permutes(moves, moves.size)

  var is_taken = List.filled(moves.size, false)
  for target in moves {
    if not 0 <= target < moves.size or is_taken[target] { return false }
    is_taken[target] = true
  }

  true
}

// Returns the effect of applying `first` and then `second`.
fn compose(first: [Int], second: [Int]) -> List<Int> {
  claim result == followed_by(first, second)

  first.map(position => second[position])
}

// The list has to be a permutation.
pub fn cycle_type_of(moves: [Int]) -> CycleType {
  claim positions_in(result) == moves.size

  var counts = Map<Int, Int>(), is_seen = List.filled(moves.size, false)
  for start in 0..moves.size {
    invariant is_seen.size == moves.size and every earlier in 0..start { is_seen[earlier] }
    invariant counts.entry_list().sum(entry => entry.key * entry.value)
      == is_seen.count(seen => seen)

    var position = start, length = 0
    while not is_seen[position] {
      invariant is_seen.size == moves.size and every earlier in 0..start { is_seen[earlier] }
      invariant position == start or is_seen[start]
      invariant counts.entry_list().sum(entry => entry.key * entry.value) + length
        == is_seen.count(seen => seen)
      decreases is_seen.count(seen => not seen)

      is_seen[position] = true
      position = moves[position]
      length += 1
    }

    if length > 0 { counts.increment(length) }
  }

  var cycle_type = counts.map((length, count) => Cycles { length, count })
  cycle_type.sort_by_int(cycles => cycles.length)
  cycle_type
}

// Applying the supplied symmetry at index `first` and then the one at index `second` gives
// `symmetry`, which wasn't supplied.
pub data Missing { first: Size, second: Size, symmetry: List<Int> }

// Returns a composition of two of the permutations that isn't among them, if there is one.
//
// Trying every pair would be quadratic. Instead, a permutation is *cleared* once it's known that
// applying it after any supplied one gives a supplied one. A composition of cleared permutations is
// then cleared too, with no test. So each one that has to be tested at least doubles the number
// that are cleared, and n permutations take about n log n compositions.
pub fn find_missing(permutations: [List<Int>]) -> Missing? {
  proved require every moves in permutations { stays_within(moves, permutations[0].size) }
  claim (result is none) == is_closed(permutations)
  claim if result is some(missing) { is_missing_from(permutations, missing) }

  supplied = Set.of(permutations)
  var uncleared = copy supplied, cleared = List<List<Int>>(), generators = List<List<Int>>()
  for second, candidate in permutations {
    invariant all_cleared(permutations, cleared) and all_cleared(permutations, generators)
    invariant only_cleared_are_gone(permutations, uncleared)
    invariant all_cleared(permutations, permutations[..second])

    if not uncleared.swap_remove(candidate) { continue }
    for first, permutation in permutations {
      symmetry = compose(permutation, candidate)
      if not supplied.has(symmetry) { return Missing { first, second, symmetry } }
    }

    generators.push(candidate)
    cleared.push(candidate)

    // Clear whatever can be reached from a cleared permutation by applying the generators.
    var at: Size = 0
    while at < cleared.size {
      invariant all_cleared(permutations, cleared)
        and only_cleared_are_gone(permutations, uncleared)
      decreases uncleared.size + cleared.size - at

      for generator in generators {
        invariant all_cleared(permutations, cleared)
          and only_cleared_are_gone(permutations, uncleared)

        proof composition_is_cleared(permutations, cleared[at], generator)
        composition = compose(cleared[at], generator)
        if uncleared.swap_remove(composition) { cleared.push(composition) }
      }

      at += 1
    }
  }

  none
}

// The claims are written in terms of these definitions, which are never compiled.

// There's a move for each of `size` positions, and each leads to one of them.
pub spec fn stays_within(moves: [Int], size: Int) -> Bool {
  moves.size == size and every target in moves { 0 <= target < size }
}

// No two positions move to the same place, either.
pub spec fn permutes(moves: [Int], size: Int) -> Bool {
  stays_within(moves, size) and every j in 0..size {
    every i in 0..j { moves[i] != moves[j] }
  }
}

pub spec fn followed_by(first: [Int], second: [Int]) -> [Int] {
  first.map(position => second.get(position) else position)
}

pub spec fn is_closed(supplied: [List<Int>]) -> Bool {
  every first in supplied {
    every second in supplied { supplied.has(followed_by(first, second)) }
  }
}

pub spec fn is_missing_from(supplied: [List<Int>], missing: Missing) -> Bool {
  missing.first < supplied.size
    and missing.second < supplied.size
    and missing.symmetry == followed_by(supplied[missing.first], supplied[missing.second])
    and not supplied.has(missing.symmetry)
}

spec fn is_cleared(supplied: [List<Int>], moves: [Int]) -> Bool {
  stays_within(moves, moves.size) and every first in supplied {
    stays_within(first, moves.size) and supplied.has(followed_by(first, moves))
  }
}

spec fn all_cleared(supplied: [List<Int>], group: [List<Int>]) -> Bool {
  every moves in group { is_cleared(supplied, moves) }
}

spec fn only_cleared_are_gone(supplied: [List<Int>], uncleared: Set<List<Int>>) -> Bool {
  every moves in supplied { uncleared.has(moves) or is_cleared(supplied, moves) }
}

proof fn composition_is_associative(a: [Int], b: [Int], c: [Int]) {
  require stays_within(a, a.size), stays_within(b, a.size), stays_within(c, a.size)
  claim followed_by(a, followed_by(b, c)) == followed_by(followed_by(a, b), c)
}

proof fn composition_is_cleared(supplied: [List<Int>], a: [Int], b: [Int]) {
  require supplied.size > 0, is_cleared(supplied, a), is_cleared(supplied, b)
  claim is_cleared(supplied, followed_by(a, b))

  prove every first in supplied { supplied.has(followed_by(first, followed_by(a, b))) } by {
    composition_is_associative(first, a, b)
  }
}
