// Laws that have to hold for any structure, tried on some that are too large to list.

import big { Nat }
import symmetry { CycleIndex }
import ./helpers/model
import ./helpers/overflow { expect_given_if_it_fits }

type SmallSize = Size where it <= 4
type Shape = row(SmallSize) | ring(SmallSize) | flippable_ring(SmallSize) | unordered(SmallSize)
type ShapeOrPair = just(Shape) | either(Shape, Shape) | both(Shape, Shape)
type FewColors = Int where 0 <= it <= 4

fn Shape.index(self) -> CycleIndex {
  match self {
    :row(size) => symmetry.row(size)
    :ring(size) => symmetry.ring(size)
    :flippable_ring(size) => symmetry.flippable_ring(size)
    :unordered(size) => symmetry.unordered(size)
  }
}

fn ShapeOrPair.index(self) -> CycleIndex {
  match self {
    :just(shape) => shape.index()
    :either(left, right) => left.index().plus(right.index())
    :both(left, right) => left.index().beside(right.index())
  }
}

test "counts add and multiply as their structures do" (
  left: ShapeOrPair,
  right: ShapeOrPair,
  colors: FewColors,
) {
  a = left.index()
  b = right.index()
  expect a.plus(b).count(colors) == a.count(colors) + b.count(colors)
  expect a.beside(b).count(colors) == a.count(colors) * b.count(colors)
}

test "each inner arrangement acts as a color of the outer structure" (
  outer: ShapeOrPair,
  inner: ShapeOrPair,
  colors: FewColors,
) {
  arrangements = inner.index().count(colors)
  expect outer.index().of(inner.index()).big_count(colors) == outer.index().big_count(arrangements)
}

test "the order of building a structure doesn't change its cycle index" (
  first: Shape,
  second: Shape,
  third: Shape,
) {
  a = first.index()
  b = second.index()
  c = third.index()
  expect a.plus(b) == b.plus(a) and a.beside(b) == b.beside(a)
  expect a.plus(b).beside(c) == a.beside(c).plus(b.beside(c))
  expect a.plus(b).of(c) == a.of(c).plus(b.of(c))
  expect a.beside(b).of(c) == a.of(c).beside(b.of(c))
  expect a.of(b).of(symmetry.ring(2)) == a.of(b.of(symmetry.ring(2)))
}

type FewCopies = Size where it <= 6

// The counts don't depend on the cycles' lengths, so this compares the whole polynomial.
test "a row of copies is the same as placing them side by side, one at a time" (
  inner: ShapeOrPair,
  copies: FewCopies,
) {
  var placed = symmetry.row(0)
  for _ in 0..copies { placed = placed.beside(inner.index()) }
  expect symmetry.row(copies).of(inner.index()) == placed
}

type RingSize = Size where 1 <= it <= 20_000

// The shapes' coefficients aren't proved, and these rings are too large to list.
test "a ring's terms agree with going through its rotations one by one" (size: RingSize) {
  var turns_by_cycle_count = Map<Int, Int>()
  for turn in 0..size { turns_by_cycle_count.increment(turn.gcd(size)) }

  ring = symmetry.ring(size)
  expect "{ring.denominator()}" == "{size}" and ring.terms().size == turns_by_cycle_count.size
  for term in ring.terms() {
    count = term.cycles[0].count
    expect term.cycles == [symmetry.Cycles { length: size / count, count }]
    expect "{term.weight}" == "{turns_by_cycle_count[count]}"
  }
}

// Returns every way to divide the positions among the colors.
fn divisions(positions: Size, colors: Int) -> List<List<Int>> {
  if colors == 0 {
    return if positions == 0 { [[]] } else { [] }
  }

  var all = List<List<Int>>()
  for last in 0..=positions {
    for others in divisions(positions - last, colors - 1) { all.push(others + [last]) }
  }

  all
}

fn expect_divisions_add_up(index: CycleIndex, colors: Int) {
  var total = Nat.zero()
  for positions in 0..=index.positions {  // A sum may have alternatives of any smaller size.
    for amounts in divisions(positions, colors) { total = total.add(index.big_count_with(amounts)) }
  }

  expect total == index.big_count(colors)
}

test "the counts for all divisions add up to the unrestricted count" (
  structure: ShapeOrPair,
  colors: FewColors,
) {
  expect_divisions_add_up(structure.index(), colors)
}

test "they add up for nested structures" (outer: Shape, inner: ShapeOrPair) {
  expect_divisions_add_up(outer.index().of(inner.index()), 2)
}

test "they add up for counts that are too large for an Int" {
  expect_divisions_add_up(symmetry.flippable_ring(48), 3)
  expect_divisions_add_up(symmetry.ring(60).beside(symmetry.flippable_ring(24)), 2)
}

// Structures that are too large to list.
fn each_middling() -> CycleIndex {
  each(
    symmetry.flippable_ring(12),
    symmetry.unordered(4).of(symmetry.ring(3)),
    symmetry.ring(3).of(symmetry.unordered(4).plus(symmetry.row(0))),
    symmetry.unordered(2).of(symmetry.ring(2).of(symmetry.ring(3))),
  )
}

// Returns the divisions of up to this many positions that leave no color out.
fn divisions_using_all(positions: Size, colors: Int) -> List<List<Int>> {
  var all = List<List<Int>>()
  for spare in 0..=positions - colors {
    for extras in divisions(spare, colors) { all.push(extras.map(extra => extra + 1)) }
  }

  all
}

test "the divisions that leave no color out add up to the count that uses them all" {
  index = each_middling()
  colors = each(1, 2, 5, 10)
  var total = Nat.zero()
  for amounts in divisions_using_all(index.positions, colors) {
    total = total.add(index.big_count_with(amounts))
  }

  expect total == index.big_count_using_all(colors)
  expect total == index.big_count_families_using_all(List.filled(colors, 1))
}

test "those divisions add up in families too" {
  index = each_middling()
  sizes: List<Int> = each([3], [10], [5, 5], [2, 1, 2, 1, 2], [4, 0, 1, 3, 2])
  all = divisions_using_all(index.positions, sizes.sum())
  var total = Nat.zero()
  for families in Set.of(all.map(amounts => model.in_families(amounts, sizes))) {
    total = total.add(index.big_count_families_with(families))
  }

  expect total == index.big_count_families_using_all(sizes)
}

fn expect_divisions_add_up_in_families(index: CycleIndex, sizes: [Int]) {
  var total = Nat.zero()
  for positions in 0..=index.positions {
    all = divisions(positions, sizes.sum()).map(amounts => model.in_families(amounts, sizes))
    for families in Set.of(all) { total = total.add(index.big_count_families_with(families)) }
  }

  expect total == index.big_count_families(sizes)
}

test "the counts for all divisions add up to the count for the families' sizes" (
  outer: Shape,
  inner: ShapeOrPair,
) {
  index = outer.index().of(inner.index())
  expect_divisions_add_up_in_families(index, [2])
  expect_divisions_add_up_in_families(inner.index(), [3, 1])
}

test "they add up in families for structures that are too large to list" {
  index = each_middling()
  sizes: List<Int> = each([3], [2, 1], [6], [2, 2, 2], [3, 3], [4, 1])
  expect_divisions_add_up_in_families(index, sizes)
}

// Some counts are refused from an estimate, so this goes well past the point where that starts.
test "a count for given amounts is refused exactly when it's too large" {
  index = each(
    symmetry.row(200),
    symmetry.flippable_ring(200),
    symmetry.ring(100).of(symmetry.ring(2)),
    symmetry.unordered(10).of(symmetry.row(20)),
    symmetry.row(50).of(symmetry.ring(4)),
  )
  for red in 0..=100 by 5 {
    amounts = [red, 200 - red]
    expect_given_if_it_fits(index.big_count_with(amounts), () => index.count_with(amounts))
  }
}

test "they add up in families for a group that's far larger than what it holds" {
  inner = each(symmetry.ring(3), symmetry.row(2), symmetry.row(1).plus(symmetry.unordered(2)))
  expect_divisions_add_up_in_families(symmetry.unordered(each(30, 31)).of(inner), [2])
}
