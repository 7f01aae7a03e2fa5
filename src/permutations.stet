// Symmetries that are given as lists. The item at index i is the position that i moves to.

import ./cycle_type { CycleType, Cycles }

// Returns true if the list has each number below its size exactly once.
pub fn is_permutation_of_positions(moves: [Int]) -> Bool {
  var is_taken = List.filled(moves.size, false)
  for target in moves {
    if not 0 <= target < moves.size or is_taken[target] { return false }
    is_taken[target] = true
  }

  true
}

// Returns the effect of applying `first` and then `second`.
fn compose(first: [Int], second: [Int]) -> List<Int> { first.map(position => second[position]) }

// The list has to be a permutation.
pub fn cycle_type_of(moves: [Int]) -> CycleType {
  var counts = Map<Int, Int>(), is_seen = List.filled(moves.size, false)
  for start in 0..moves.size {
    var position = start, length = 0
    while not is_seen[position] {
      decreases is_seen.count(seen => not seen)

      is_seen[position] = true
      position = moves[position]
      length += 1
    }

    if length > 0 { counts.increment(length) }
  }

  var cycle_type = counts.map((length, count) => Cycles { length, count })
  cycle_type.sort_by_int(cycles => cycles.length)
  cycle_type
}

// Applying the supplied symmetry at index `first` and then the one at index `second` gives
// `symmetry`, which wasn't supplied.
pub data Missing { first: Size, second: Size, symmetry: List<Int> }

// Returns a composition of two of the permutations that isn't among them, if there is one.
//
// Trying every pair would be quadratic. Instead, a permutation is *cleared* once it's known that
// applying it after any supplied one gives a supplied one. A composition of cleared permutations is
// then cleared too, with no test. So each one that has to be tested at least doubles the number
// that are cleared, and n permutations take about n log n compositions.
pub fn find_missing(permutations: [List<Int>]) -> Missing? {
  supplied = Set.of(permutations)
  var uncleared = copy supplied, cleared = List<List<Int>>(), generators = List<List<Int>>()
  for second, candidate in permutations {
    if not uncleared.swap_remove(candidate) { continue }
    for first, permutation in permutations {
      symmetry = compose(permutation, candidate)
      if not supplied.has(symmetry) { return Missing { first, second, symmetry } }
    }

    generators.push(candidate)
    cleared.push(candidate)
    clear_compositions(edit cleared, edit uncleared, generators)
  }

  none
}

// Clears whatever can be reached from a cleared permutation by applying the generators.
fn clear_compositions(
  edit cleared: List<List<Int>>,
  edit uncleared: Set<List<Int>>,
  generators: [List<Int>],
) {
  var at: Size = 0
  while at < cleared.size {
    decreases uncleared.size + cleared.size - at

    for generator in generators {
      composition = compose(cleared[at], generator)
      if uncleared.swap_remove(composition) { cleared.push(composition) }
    }

    at += 1
  }
}
