// Structures that have the most positions allowed, or nearly.

import big { Nat }
import random { Rng }
import symmetry { CycleIndex, flippable_ring, ring, row, unordered }

const most = 1 << 56

test "a ring of rings with the most positions is counted for amounts" {
  rings = ring(1 << 28).of(ring(1 << 28))
  (amounts, count) = each(([most - 1, 1], 1), ([most - 2, 2], 1 << 28))
  expect rings.count_with(amounts) == count
  expect rings.big_count_with(amounts) == Nat.from_u64(u64(count))

  families: List<List<Int>> = [[most - 2], [1, 1]]
  expect rings.count_families_with(families) == 1 << 28
  expect rings.big_count_families_with(families) == Nat.from_u64(1 << 28)
}

test "a ring of huge teams is counted for amounts" {
  expect ring(8).of(unordered(8_006_399_337_547_549)).count_with([64_051_194_700_380_391, 1]) == 1
}

// `places` is how many positions are left once those that a symmetry joins are taken as one.
data Huge { index: CycleIndex, places: Int }

// Returns a structure that has nearly this many positions.
fn random_huge(edit rng: Rng, size: Size, depth: Size) -> Huge {
  decreases depth

  if depth == 0 or size < 2 {
    return if rng.below(3) == 0 {
      Huge { index: row(size), places: size }
    } else {
      Huge { index: unordered(size), places: min(size, 1) }
    }
  }

  if rng.below(4) == 0 {
    left = random_huge(edit rng, rng.below(size + 1) >> rng.below(56), depth - 1)
    right = random_huge(edit rng, size - left.index.positions, depth - 1)
    return Huge { index: left.index.beside(right.index), places: left.places + right.places }
  }

  copies = min(2 + rng.below(1 << rng.below(28)), size)
  outer = match rng.below(4) {
    0 => Huge { index: row(copies), places: copies }
    1 => Huge { index: ring(copies), places: 1 }
    2 => Huge { index: flippable_ring(copies), places: 1 }
    else => Huge { index: unordered(copies), places: 1 }
  }

  inner = random_huge(edit rng, size / outer.index.positions, depth - 1)
  Huge { index: outer.index.of(inner.index), places: outer.places * inner.places }
}

test "any mix of nearly the most positions answers each question whose answer is small" (
  seed: u64,
) {
  var rng = random.new(seed)
  depth = 1 + rng.below(3)
  Huge { index, places } = random_huge(edit rng, most, depth)
  size = index.positions
  expect index.count(1) == 1 and index.count_using_all(1) == 1
  expect index.count_families([1]) == 1 and index.count_families_using_all([1]) == 1
  expect index.count_with([size]) == 1 and index.count_with([size - 1, 1]) == places
  expect index.count_families_with([[size - 1, 1]]) == places

  // Two colors that are each used once, and have no names, might as well be one.
  expect index.big_count_families_with([[1, 1], [size - 2]]) == index.big_count_with([2, size - 2])
}
