// Compares the package's counts with those from listing every coloring.

import symmetry { CycleIndex }
import ./model { Layout }

type Shape = row | ring | flippable_ring | unordered

fn index_of_shape(shape: Shape, size: Size) -> CycleIndex {
  match shape {
    :row => symmetry.row(size)
    :ring => symmetry.ring(size)
    :flippable_ring => symmetry.flippable_ring(size)
    :unordered => symmetry.unordered(size)
  }
}

fn layout_of_shape(shape: Shape, size: Size) -> Layout {
  match shape {
    :row => model.row(size)
    :ring => model.ring(size)
    :flippable_ring => model.flippable_ring(size)
    :unordered => model.unordered(size)
  }
}

fn expect_same_counts(index: CycleIndex, layout: Layout) {
  expect index.positions == layout.size
  for colors in 0..=3 {
    listed = layout.distinct_colorings(colors)
    expect index.count(colors) == listed.size

    by_amounts = listed.group_by(coloring => model.amounts_in(coloring, colors))
    for amounts, colorings in by_amounts { expect index.count_with(amounts) == colorings.size }
  }
}

test "each shape counts what listing finds" {
  shape = each(Shape.all)
  size = each(0..=6)
  expect_same_counts(index_of_shape(shape, size), layout_of_shape(shape, size))
}

test "a ring's formula agrees with its symmetries written out" {
  shape = each(Shape.ring, Shape.flippable_ring)
  size = each(0..=36)
  expect index_of_shape(shape, size)
    == symmetry.from_symmetries(layout_of_shape(shape, size).symmetries)
}

test "supplied symmetries count what listing finds" (picks: [u8; 2]) {
  all = model.unordered(5).symmetries
  layout = model.generated_by(5, picks.map(pick => all[Int(pick) % all.size]))
  expect_same_counts(symmetry.from_symmetries(layout.symmetries), layout)
}

type SmallSize = Size where it <= 4
data Part { shape: Shape, size: SmallSize }

fn Part.index(self) -> CycleIndex { index_of_shape(@shape, @size) }

fn Part.layout(self) -> Layout { layout_of_shape(@shape, @size) }

test "shapes side by side count what listing finds" (left: Part, right: Part) {
  index = left.index().beside(right.index())
  layout = model.beside(left.layout(), right.layout())
  expect_same_counts(index, layout)
  expect index == symmetry.from_symmetries(layout.symmetries)
}

test "a sum counts the colorings of both shapes" (left: Part, right: Part) {
  for colors in 0..=3 {
    listed = left.layout().distinct_colorings(colors) + right.layout().distinct_colorings(colors)
    expect left.index().plus(right.index()).count(colors) == listed.size
  }
}

test "nested shapes count what listing finds" {
  (outer_size, inner_size) = each((0, 2), (2, 0), (1, 4), (4, 1), (2, 2), (2, 3), (3, 2))
  outer = Part { shape: each(Shape.all), size: outer_size }
  inner = Part { shape: each(Shape.all), size: inner_size }
  expect_same_counts(outer.index().of(inner.index()), model.nested(outer.layout(), inner.layout()))
}

test "nested shapes agree with their symmetries written out" {
  (outer_size, inner_size) = each((2, 4), (4, 2), (3, 3))
  outer = Part { shape: each(Shape.all), size: outer_size }
  inner = Part { shape: each(Shape.all), size: inner_size }
  layout = model.nested(outer.layout(), inner.layout())
  expect outer.index().of(inner.index()) == symmetry.from_symmetries(layout.symmetries)
}
