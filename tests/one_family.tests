// Splitting the positions into exactly so many unnamed kinds, which is one family that's all used.

import big { Nat }
import random { Rng }
import symmetry { CountOverflow, CycleIndex, flippable_ring, ring, row, unordered }
import ./helpers/overflow { expect_given_if_it_fits }
import ./helpers/remainders { prime, remainder }
import ./helpers/substitution { random_recipe }

// A structure that holds no sum, and how many symmetries it has.
data Plain { index: CycleIndex, symmetries: Nat }

fn random_plain(edit rng: Rng, size: Size, depth: Size) -> Plain {
  decreases depth

  if depth == 0 or size < 4 {
    index = [row(size), ring(size), flippable_ring(size), unordered(min(size, 20))][rng.below(4)]
    return Plain { index, symmetries: index.denominator() }
  }

  part = 2 + rng.below(min(size / 2, 30) - 1)
  first = random_plain(edit rng, part, depth - 1)
  copies = first.index.positions
  if rng.below(3) == 0 {
    second = random_plain(edit rng, size - copies, depth - 1)
    return Plain {
      index: first.index.beside(second.index),
      symmetries: first.symmetries.mul(second.symmetries),
    }
  }

  inner = random_plain(edit rng, size / copies, depth - 1)
  Plain {
    index: first.index.of(inner.index),
    symmetries: first.symmetries.mul(inner.symmetries.pow(copies)),
  }
}

// Returns the ways to split this many things into each number of kinds, up to `most`.
fn ways_to_split(things: Size, most: Size) -> List<Nat> {
  var ways = List.filled_by(most + 1, kinds => Nat.from_u64(u64(kinds == 0)))
  for _ in 0..things {
    ways = List.filled_by(most + 1, kinds => if kinds == 0 {
      Nat.zero()
    } else {
      ways[kinds].mul(Nat.from_u64(u64(kinds))).add(ways[kinds - 1])
    })
  }

  ways
}

test "any sum is refused if the ways to split it, divided by its symmetries, are too many" (
  seed: u64,
) {
  var rng = random.new(seed)
  size = 70 + rng.below(100)
  first = random_plain(edit rng, size, 2)
  second = random_plain(edit rng, size - rng.below(3), 1)
  either = first.index.plus(second.index)

  ours = ways_to_split(first.index.positions, size)
  theirs = ways_to_split(second.index.positions, size)
  limit = first.symmetries.mul(second.symmetries).shl(63)
  too_many = List.filled_by(size + 1, kinds => kinds).filter(kinds => {
    ours[kinds].mul(second.symmetries).add(theirs[kinds].mul(first.symmetries)).compare(limit) >= 0
  })

  if too_many.is_empty() { return }
  for kinds in [too_many[0], too_many[rng.below(too_many.size)], too_many[too_many.size - 1]] {
    expect either.count_families_using_all([kinds]) fails CountOverflow {}
  }
}

// With one position to spare, a split is a choice of the two that share a kind.
test "any mix of hundreds of positions is counted in nearly as many kinds" (seed: u64) {
  var rng = random.new(seed)
  recipe = random_recipe(edit rng, 200 + rng.below(300), 8)
  index = recipe.built()
  size = index.positions
  if size < 4 { return }

  expect remainder(index.big_count_families_using_all([size]))
    == recipe.remainder_with([0, 0, size])
  one_spare = recipe.remainder_with([0, 0, size - 1]) + recipe.remainder_with([0, 2, size - 2])
  expect remainder(index.big_count_families_using_all([size - 1])) == one_spare % prime

  expect_given_if_it_fits(
    index.big_count_families_using_all([size - 2]),
    () => index.count_families_using_all([size - 2]),
  )
}

test "the splits into exactly so many kinds are those that don't make do with one fewer" (
  seed: u64,
) {
  var rng = random.new(seed)
  index = random_recipe(edit rng, 5 + rng.below(10), 6).built()
  for kinds in 1..=index.positions {
    expect index.big_count_families_using_all([kinds]).add(index.big_count_families([kinds - 1]))
      == index.big_count_families([kinds])
  }
}
