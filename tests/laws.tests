// Laws that have to hold for any structure, tried on some that are too large to list.

import symmetry { CycleIndex }

type SmallSize = Size where it <= 4
type Shape = row(SmallSize) | ring(SmallSize) | flippable_ring(SmallSize) | unordered(SmallSize)
type Structure = just(Shape) | either(Shape, Shape) | both(Shape, Shape)
type FewColors = Int where 0 <= it <= 4

fn Shape.index(self) -> CycleIndex {
  match self {
    :row(size) => symmetry.row(size)
    :ring(size) => symmetry.ring(size)
    :flippable_ring(size) => symmetry.flippable_ring(size)
    :unordered(size) => symmetry.unordered(size)
  }
}

fn Structure.index(self) -> CycleIndex {
  match self {
    :just(shape) => shape.index()
    :either(left, right) => left.index().plus(right.index())
    :both(left, right) => left.index().beside(right.index())
  }
}

test "counts add and multiply as their structures do" (
  left: Structure,
  right: Structure,
  colors: FewColors,
) {
  a = left.index()
  b = right.index()
  expect a.plus(b).count(colors) == a.count(colors) + b.count(colors)
  expect a.beside(b).count(colors) == a.count(colors) * b.count(colors)
}

test "each inner arrangement acts as a color of the outer structure" (
  outer: Structure,
  inner: Structure,
  colors: FewColors,
) {
  arrangements = inner.index().count(colors)
  expect outer.index().of(inner.index()).big_count(colors) == outer.index().big_count(arrangements)
}

test "the order of building a structure doesn't change its cycle index" (
  first: Shape,
  second: Shape,
  third: Shape,
) {
  a = first.index()
  b = second.index()
  c = third.index()
  expect a.plus(b) == b.plus(a) and a.beside(b) == b.beside(a)
  expect a.plus(b).beside(c) == a.beside(c).plus(b.beside(c))
  expect a.plus(b).of(c) == a.of(c).plus(b.of(c))
  expect a.beside(b).of(c) == a.of(c).beside(b.of(c))
  expect a.of(b).of(symmetry.ring(2)) == a.of(b.of(symmetry.ring(2)))
}
