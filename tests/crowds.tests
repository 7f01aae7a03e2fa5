// Unordered groups of many small copies.

import big { Nat }
import random { Rng }
import symmetry { CycleIndex, ring, row, unordered }
import ./model
import ./substitution { random_description, remainder }

const prime = 1_000_000_007

// Returns the amounts of each of the copy's arrangements.
fn arrangements_of(each_copy: CycleIndex) -> List<List<Int>> {
  model.sequences(3, each_copy.positions + 1)
    .flat_map(amounts => List.filled(each_copy.count_with(amounts), amounts))
}

// A group is a choice of how many copies have each arrangement, so this decides one arrangement at
// a time. `groups[n]` counts those of n copies by their amounts, modulo a prime.
fn chosen_one_by_one(copies: Size, each_copy: CycleIndex, amounts: [Int; 3]) -> Int {
  var groups = List.filled(copies + 1, Map<[Int; 3], Int>())
  groups[0][[0, 0, 0]] = 1
  for added in arrangements_of(each_copy) {
    for size in 1..=copies {
      room = (copies - size) * each_copy.positions
      for before, ways in copy groups[size - 1] {
        after = [before[0] + added[0], before[1] + added[1], before[2] + added[2]]
        fits = after[0] <= amounts[0] and after[1] <= amounts[1] and after[2] <= amounts[2]
        if fits and after.sum() + room >= amounts.sum() {
          edit total = groups[size].get_or_insert(after, 0)
          total = (total + ways) % prime
        }
      }
    }
  }

  groups[copies].get(amounts) else 0
}

fn random_copy(edit rng: Rng) -> CycleIndex {
  size = 1 + rng.below(3)
  random_description(edit rng, size, 3).built()
}

test "a group of thousands of any small copy is counted for a small amount" (seed: u64) {
  var rng = random.new(seed)
  each_copy = random_copy(edit rng)
  copies = 15_000 + rng.below(5000)
  few = rng.below(4)
  amounts = [0, few, copies * each_copy.positions - few]
  if amounts[2] < 0 { return }

  expect remainder(unordered(copies).of(each_copy).big_count_with(amounts))
    == chosen_one_by_one(copies, each_copy, amounts)
}

test "a huge group is counted at once if nearly all of its copies have one color" {
  expect unordered(1 << 50).of(unordered(3)).count_with([(3 << 50) - 4, 4]) == 4
  expect unordered(1 << 50).of(ring(2).plus(row(2))).count_with([1 << 51]) == (1 << 50) + 1

  nothing = unordered(1 << 40).of(row(0).plus(row(0)))
  expect nothing.beside(ring(4)).big_count_with([2, 2]) == Nat.from_u64(2 * ((1 << 40) + 1))
}

test "a group of dozens of copies, of any sizes, is counted for any three amounts" (seed: u64) {
  var rng = random.new(seed)
  each_copy = random_copy(edit rng).plus(unordered(rng.below(3)))
  copies = 25 + rng.below(35)
  total = max(copies * each_copy.positions - rng.below(2) * rng.below(12), 0)
  red = min(rng.below(4), total)
  green = rng.below(min(total - red, 20) + 1)
  amounts = [red, green, total - red - green]
  expect remainder(unordered(copies).of(each_copy).big_count_with(amounts))
    == chosen_one_by_one(copies, each_copy, amounts)
}
