// A model for structures that are too large to list, or to write out. It puts x + y + z for a
// position, substitutes it into each shape's own polynomial term by term, and reads off the
// coefficient that the amounts name. It works modulo a prime.

import random { Rng }
import symmetry { CycleIndex }
import ./model
import ./remainders { prime, remainder }

// How to build a structure, kept where the model can read it.
pub type Recipe =
  | shape(CycleIndex)
  | plus(Recipe, Recipe)
  | beside(Recipe, Recipe)
  | of(Recipe, Recipe)

pub fn Recipe.built(self) -> CycleIndex {
  match self {
    :shape(index) => index
    :plus(left, right) => left.built().plus(right.built())
    :beside(left, right) => left.built().beside(right.built())
    :of(outer, inner) => outer.built().of(inner.built())
  }
}

// Returns a structure of at most this many positions, whose shapes have at most `largest`.
pub fn random_recipe(edit rng: Rng, size: Size, largest: Size) -> Recipe {
  if size <= largest and rng.below(4) > 0 { return :shape(random_shape(edit rng, size)) }

  part = rng.below(size + 1)
  match rng.below(5) {
    0 => :plus(random_recipe(edit rng, part, largest), random_recipe(edit rng, size, largest))
    1 => :beside(
      random_recipe(edit rng, part, largest),
      random_recipe(edit rng, size - part, largest),
    )
    else => {
      copies = 2 + rng.below(largest - 1)
      :of(
        random_recipe(edit rng, min(copies, size), largest),
        random_recipe(edit rng, size / copies, largest),
      )
    }
  }
}

fn random_shape(edit rng: Rng, size: Size) -> CycleIndex {
  match rng.below(6) {
    0 => symmetry.row(size)
    1 => symmetry.ring(size)
    2 => symmetry.flippable_ring(size)
    3 | 4 => symmetry.unordered(size)
    else => {
      var generator = List.filled_by(size, i => i)
      rng.shuffle(edit generator)
      symmetry.from_symmetries(model.generated_by(size, [generator]).symmetries)
    }
  }
}

// Returns the remainder of the count for these amounts.
pub fn Recipe.remainder_with(self, amounts: [Int; 3]) -> Int {
  position = Map.of_pairs([([1, 0, 0], 1), ([0, 1, 0], 1), ([0, 0, 1], 1)])
  @substitute(position, amounts).get(amounts) else 0
}

// The coefficient for each power of x, y and z. Those that go past the amounts are dropped.
type Table = Map<[Int; 3], Int>

fn Recipe.substitute(self, position: Table, amounts: [Int; 3]) -> Table {
  match self {
    :shape(index) => substitute_in_terms(index, position, amounts)
    :plus(left, right) =>
      sum(left.substitute(position, amounts), right.substitute(position, amounts))
    :beside(left, right) =>
      product(left.substitute(position, amounts), right.substitute(position, amounts), 1, amounts)
    :of(outer, inner) => outer.substitute(inner.substitute(position, amounts), amounts)
  }
}

fn substitute_in_terms(index: CycleIndex, position: Table, amounts: [Int; 3]) -> Table {
  share = inverse(remainder(index.denominator()))
  var total = Table()
  for term in index.terms() {
    var unchanged = Map.of_pairs([([0, 0, 0], remainder(term.weight) * share % prime)])
    for cycles in term.cycles {
      for _ in 0..cycles.count {
        unchanged = product(unchanged, position, cycles.length, amounts)
      }
    }

    total = sum(total, unchanged)
  }

  total
}

fn sum(take left: Table, right: Table) -> Table {
  var total = left
  for powers, ways in right { total[powers] = ((total.get(powers) else 0) + ways) % prime }
  total
}

// The powers in `right` are multiplied by `stretch` first.
fn product(left: Table, right: Table, stretch: Int, amounts: [Int; 3]) -> Table {
  var total = Table()
  for theirs, their_ways in right {
    for ours, our_ways in left {
      x = ours[0] + stretch * theirs[0]
      y = ours[1] + stretch * theirs[1]
      z = ours[2] + stretch * theirs[2]
      if x <= amounts[0] and y <= amounts[1] and z <= amounts[2] {
        edit ways = total.get_or_insert([x, y, z], 0)
        ways = (ways + our_ways * their_ways) % prime
      }
    }
  }

  total
}

// By Fermat's little theorem.
fn inverse(number: Int) -> Int {
  var found = 1, square = number, exponent = prime - 2
  while exponent > 0 {
    if exponent % 2 == 1 { found = found * square % prime }
    square = square * square % prime
    exponent /= 2
  }

  found
}
