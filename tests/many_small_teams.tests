// Amounts on a group of many small teams, which has several methods of its own.

import big { Nat }
import random { Rng }
import symmetry { CycleIndex, flippable_ring, ring, row, unordered }
import ./helpers/model
import ./helpers/remainders { prime, remainder }
import ./helpers/structures { teams }
import ./helpers/substitution { random_recipe }

// Some copies that are only ever added together, and their amounts in all.
data Choice { copies: Size, amounts: List<Int> }

fn arrangements_of(each_copy: CycleIndex) -> List<Choice> {
  model.sequences(3, each_copy.positions + 1)
    .flat_map(amounts => List.filled(each_copy.count_with(amounts), Choice { copies: 1, amounts }))
}

// For a group to stay the same when the first two colors swap, an arrangement that changes has to
// come with the one that it changes into.
fn swappable_in(each_copy: CycleIndex) -> List<Choice> {
  var choices = List<Choice>()
  for amounts in model.sequences(3, each_copy.positions + 1) {
    (red, green, blue) = (amounts[0], amounts[1], amounts[2])
    if red > green { continue }
    named = each_copy.count_with(amounts)
    unnamed = each_copy.count_families_with([[red, green], [blue]])
    pairs = if red == green { named - unnamed } else { named }
    choices.grow_by(pairs, Choice { copies: 2, amounts: [red + green, red + green, 2 * blue] })
    if red == green {
      choices.grow_by(named - 2 * pairs, Choice { copies: 1, amounts })
    }
  }

  choices
}

// A group is settled by how often it has each choice, so this decides one at a time. `groups[n]`
// counts those of n copies by their amounts, modulo a prime.
fn chosen_one_by_one(copies: Size, largest: Size, choices: [Choice], amounts: [Int; 3]) -> Int {
  var groups = List.filled(copies + 1, Map<[Int; 3], Int>())
  groups[0][[0, 0, 0]] = 1
  for choice in choices {
    added = choice.amounts
    for size in choice.copies..=copies {
      room = (copies - size) * largest
      for before, ways in copy groups[size - choice.copies] {
        after = [before[0] + added[0], before[1] + added[1], before[2] + added[2]]
        fits = after[0] <= amounts[0] and after[1] <= amounts[1] and after[2] <= amounts[2]
        if fits and after.sum() + room >= amounts.sum() {
          edit total = groups[size].get_or_insert(after, 0)
          total = (total + ways) % prime
        }
      }
    }
  }

  groups[copies].get(amounts) else 0
}

fn random_copy(edit rng: Rng) -> CycleIndex {
  size = 1 + rng.below(3)
  random_recipe(edit rng, size, 3).built()
}

test "a group of thousands of any small copy is counted for a small amount" (seed: u64) {
  var rng = random.new(seed)
  each_copy = random_copy(edit rng)
  copies = 15_000 + rng.below(5000)
  few = rng.below(4)
  amounts = [0, few, copies * each_copy.positions - few]
  if amounts[2] < 0 { return }

  expect remainder(unordered(copies).of(each_copy).big_count_with(amounts))
    == chosen_one_by_one(copies, each_copy.positions, arrangements_of(each_copy), amounts)
}

test "a huge group is counted at once if nearly all of its copies have one color" {
  expect unordered(1 << 50).of(unordered(3)).count_with([(3 << 50) - 4, 4]) == 4
  expect unordered(1 << 50).of(ring(2).plus(row(2))).count_with([1 << 51]) == (1 << 50) + 1

  nothing = unordered(1 << 40).of(row(0).plus(row(0)))
  expect nothing.beside(ring(4)).big_count_with([2, 2]) == Nat.from_u64(2 * ((1 << 40) + 1))
}

test "a group of dozens of copies, of any sizes, is counted for any three amounts" (seed: u64) {
  var rng = random.new(seed)
  each_copy = random_copy(edit rng).plus(unordered(rng.below(3)))
  copies = 25 + rng.below(35)
  total = max(copies * each_copy.positions - rng.below(2) * rng.below(12), 0)
  red = min(rng.below(4), total)
  green = rng.below(min(total - red, 20) + 1)
  amounts = [red, green, total - red - green]
  expect remainder(unordered(copies).of(each_copy).big_count_with(amounts))
    == chosen_one_by_one(copies, each_copy.positions, arrangements_of(each_copy), amounts)
}

test "a group of dozens of copies is counted for two colors that may trade places" (seed: u64) {
  var rng = random.new(seed)
  each_copy = random_copy(edit rng).plus(unordered(rng.below(3)))
  copies = 25 + rng.below(35)
  total = max(copies * each_copy.positions - rng.below(2) * rng.below(12), 0)
  amount = min(1 + rng.below(6), total / 2)
  staying = total - 2 * amount
  amounts = [amount, amount, staying]
  named = chosen_one_by_one(copies, each_copy.positions, arrangements_of(each_copy), amounts)
  unchanged = chosen_one_by_one(copies, each_copy.positions, swappable_in(each_copy), amounts)
  count = unordered(copies).of(each_copy).big_count_families_with([[amount, amount], [staying]])
  expect 2 * remainder(count) % prime == (named + unchanged) % prime
}

test "a few roles are counted among a thousand teams of three sizes" {
  league = unordered(1000).of(unordered(2).plus(unordered(3)).plus(unordered(4)))
  expect league.count_with([10, 10, 2980]) == 10_282_283_229
  expect league.count_families_with([[2, 2], [2996]]) == 37_899
}

test "three equal amounts are counted on teams of three sizes, however many may trade places" {
  league = unordered(30).of(unordered(1).plus(unordered(2)).plus(unordered(3)))
  expect league.count_with([12, 12, 12]) == 3097
  expect league.count_families_with([[12, 12], [12]]) == 1601
  expect league.count_families_with([[12, 12, 12]]) == 571
}

// Two colors that are each used once, and have no names, might as well be one.
test "colors that trade places are as quick as named ones, whatever holds copies of two sizes" (
  seed: u64,
) {
  var rng = random.new(seed)
  (smaller, larger) = (rng.below(3), 3 + rng.below(2))
  each_copy = ring(smaller).plus(unordered(larger))
  copies = 3000 + rng.below(1000)
  of_smaller = rng.below(copies)
  rest = smaller * of_smaller + larger * (copies - of_smaller) - 2
  holders = [unordered(copies), row(copies), ring(copies), flippable_ring(copies)]
  index = holders[rng.below(holders.size)].of(each_copy)
  expect index.big_count_families_with([[1, 1], [rest]]) == index.big_count_with([2, rest])
}

test "two amounts are counted on thousands of small teams" {
  expect teams(2500, 2).count_with([2500, 2500]) == 1251
  expect teams(1500, 3).count_with([2250, 2250]) == 282_001
  expect teams(30_000, 3).count_with([89_996, 4]) == 4
}

test "two roles that may trade places are counted on teams of two sizes" {
  pair_or_triple = unordered(2).plus(unordered(3))
  league = unordered(1000).of(pair_or_triple)
  expect league.count_families_with([[10, 10], [2480]]) == 97_814
  expect league.count_with([10, 10, 2480]) == 193_758

  larger = unordered(2000).of(pair_or_triple)
  expect larger.count_families_with([[1, 1], [4998]]) == 5
  expect larger.count_families_with([[1], [1], [4998]]) == 6
}

test "three sides that have no names are counted on teams of two sizes" {
  league = unordered(300).of(unordered(1).plus(unordered(2)))
  expect league.count_families_with([[150, 150, 150]]) == 72_115_315
  expect league.count_with([150, 150, 150]) == 432_356_001
}

test "two sides that have no names are counted on thousands of pairs" {
  expect teams(2500, 2).count_families_with([[2500, 2500]]) == 1251
}
