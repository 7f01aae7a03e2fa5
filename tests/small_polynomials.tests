// Long structures whose polynomials are small, so that they're quickest to count from those. A test
// fails at its time limit, so these catch work that grows much faster than the polynomial and the
// answer do.

import big { Nat }
import random { Rng }
import symmetry { CycleIndex }
import ./helpers/model
import ./helpers/remainders { remainder }

// Gears that mesh, so that each moves on by one tooth when any does. Their teeth are the positions.
fn gears(tooth_counts: [Int]) -> CycleIndex {
  var turn = List<Int>()
  for teeth in tooth_counts {
    first = turn.size
    for tooth in 0..teeth { turn.push(first + (tooth + 1) % teeth) }
  }

  symmetry.from_symmetries(model.generated_by(turn.size, [turn]).symmetries)
}

fn divisors_of(number: Size) -> List<Int> {
  List.filled_by(number, i => i + 1).filter(divisor => number % divisor == 0)
}

test "two amounts are counted when a symmetry has cycles of many lengths" {
  train = gears(divisors_of(360))
  expect train.terms().size == 24
  expect remainder(train.big_count_with([585, 585])) == 134_539_620
}

// The count for two amounts is a coefficient of the polynomial when each a(n) is 1 + x^n. This
// multiplies that out one cycle at a time, so its work is the terms times the cycles times the
// amount.
fn multiplied_out(index: CycleIndex, amount: Size) -> Nat {
  var total = Nat.zero()
  for term in index.terms() {
    var product = List.filled(amount + 1, Nat.zero())
    product[0] = term.weight
    for cycles in term.cycles {
      for _ in 0..cycles.count {
        for at in reverse cycles.length..amount + 1 {
          product[at] = product[at].add(product[at - cycles.length])
        }
      }
    }

    total = total.add(product[amount])
  }

  total
}

// A term can get many cycles of many lengths from gears, from nesting, or from both side by side.
fn random_machine(edit rng: Rng) -> CycleIndex {
  var tooth_counts = List<Int>()
  for teeth in divisors_of(60) { tooth_counts.grow_by(rng.below(40 / teeth + 2), teeth) }

  train = gears(tooth_counts)
  match rng.below(3) {
    0 => train
    1 => symmetry.ring(2).of(train)
    else => train.beside(symmetry.flippable_ring(rng.below(30)))
  }
}

test "two amounts take no longer than multiplying out each term, and give the same count" (
  seed: u64,
) {
  var rng = random.new(seed)
  machine = random_machine(edit rng)
  red = rng.below(machine.positions + 1)
  blue = machine.positions - red
  expect machine.big_count_with([red, blue]).mul(machine.denominator())
    == multiplied_out(machine, min(red, blue))
}

// The sum of the terms when every variable is the number of colors. It writes the polynomial out.
fn value_written_out(index: CycleIndex, colors: u64) -> Nat {
  var total = Nat.zero()
  for term in index.terms() {
    cycle_count = term.cycles.sum(cycles => cycles.count)
    total = total.add(term.weight.mul(Nat.from_u64(colors).pow(cycle_count)))
  }

  total
}

test "a long row of pairs is written out without multiplying in one pair at a time" {
  pairs = symmetry.row(12_000).of(symmetry.unordered(2))
  expect pairs.big_count(2) == Nat.from_u64(3).pow(12_000)
  expect value_written_out(pairs, 2) == Nat.from_u64(2 * 3).pow(12_000)
}

// These have the outer shapes' powers alone, mixed with other cycles, and next to other powers.
test "many copies are nested quickly, whatever holds them" {
  (copies, inner) = each(
    (8000, symmetry.ring(2)),
    (8000, symmetry.row(0).plus(symmetry.row(1))),
    (300, symmetry.unordered(3)),
  )
  outer = each(
    symmetry.ring(copies),
    symmetry.flippable_ring(copies + 1),
    symmetry.row(copies).beside(symmetry.ring(2)),
  )
  nested = outer.of(inner)
  expect nested.big_count(2) == outer.big_count(inner.count(2))
  expect value_written_out(nested, 2) == nested.big_count(2).mul(nested.denominator())
}

// Each has few terms, and far too many ways to share the colors between its parts.
test "a long structure with a small polynomial is still counted from that" {
  n = 20_000
  (index, same_shape) = each(
    (symmetry.row(n).beside(symmetry.row(2 * n)), symmetry.row(3 * n)),
    (symmetry.row(n).of(symmetry.row(3)), symmetry.row(3 * n)),
    (symmetry.ring(3 * n).of(symmetry.row(1).beside(symmetry.row(0))), symmetry.ring(3 * n)),
  )
  expect index.big_count_with([n, n, n]) == same_shape.big_count_with([n, n, n])
}
