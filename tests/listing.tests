// Compares the package's counts with those from listing every coloring.

import random { Rng }
import symmetry { CycleIndex }
import ./helpers/model { Layout }

type Shape = row | ring | flippable_ring | unordered

// One structure, built both by the package and by the model, which has a layout for each
// alternative of a sum.
data Modeled { index: CycleIndex, layouts: List<Layout> }

fn Shape.sized(self, size: Size) -> Modeled {
  match self {
    :row => Modeled { index: symmetry.row(size), layouts: [model.row(size)] }
    :ring => Modeled { index: symmetry.ring(size), layouts: [model.ring(size)] }
    :flippable_ring => Modeled {
      index: symmetry.flippable_ring(size),
      layouts: [model.flippable_ring(size)],
    }
    :unordered => Modeled { index: symmetry.unordered(size), layouts: [model.unordered(size)] }
  }
}

fn supplied(size: Size, generators: [List<Int>]) -> Modeled {
  layout = model.generated_by(size, generators)
  Modeled { index: symmetry.from_symmetries(layout.symmetries), layouts: [layout] }
}

fn Modeled.plus(self, other: Modeled) -> Modeled {
  Modeled { index: @index.plus(other.index), layouts: @layouts + other.layouts }
}

fn Modeled.beside(self, other: Modeled) -> Modeled {
  layouts = @layouts.flat_map(left => other.layouts.map(right => model.beside(left, right)))
  Modeled { index: @index.beside(other.index), layouts }
}

fn Modeled.of(self, inner: Modeled) -> Modeled {
  layouts = @layouts.flat_map(outer => model.nested(outer, inner.layouts))
  Modeled { index: @index.of(inner.index), layouts }
}

// Asks for every list of amounts up to the number of positions, even those that nothing has.
fn expect_same_counts(structure: Modeled, most_colors: Int = 3) {
  index = structure.index
  expect structure.layouts.map(layout => layout.size).max() == index.positions
  for colors in 0..=most_colors {
    listed = structure.layouts.flat_map(layout => layout.distinct_colorings(colors))
    expect index.count(colors) == listed.size
    expect index.count_using_all(colors)
      == listed.count(coloring => model.uses_every_color(coloring, colors))

    by_amounts = listed.group_by(coloring => model.amounts_in(coloring, colors))
    for amounts in model.sequences(colors, index.positions + 1) {
      expect index.count_with(amounts) == (by_amounts.get(amounts)?.size else 0)
    }
  }
}

fn expect_same_polynomial(structure: Modeled) {
  var written_out = symmetry.from_symmetries(structure.layouts[0].symmetries)
  for layout in structure.layouts[1..] {
    written_out = written_out.plus(symmetry.from_symmetries(layout.symmetries))
  }

  expect structure.index == written_out
}

fn expect_same(structure: Modeled, most_colors: Int = 3) {
  expect_same_counts(structure, most_colors)
  expect_same_polynomial(structure)
}

test "each shape counts what listing finds" { expect_same(each(Shape.all).sized(each(0..=6))) }

test "a ring's formula agrees with its symmetries written out" {
  expect_same_polynomial(each(Shape.ring, Shape.flippable_ring).sized(each(0..=36)))
}

test "supplied symmetries count what listing finds" (picks: [u8; 2]) {
  all = model.unordered(5).symmetries
  expect_same_counts(supplied(5, picks.map(pick => all[Int(pick) % all.size])))
}

type SmallSize = Size where it <= 4
data SizedShape { shape: Shape, size: SmallSize }

fn SizedShape.built(self) -> Modeled { @shape.sized(@size) }

test "shapes side by side count what listing finds" (left: SizedShape, right: SizedShape) {
  expect_same(left.built().beside(right.built()))
}

test "a sum counts the colorings of both shapes" (left: SizedShape, right: SizedShape) {
  expect_same_counts(left.built().plus(right.built()), 4)
}

test "nested shapes count what listing finds" {
  (outer_size, inner_size) = each((0, 2), (2, 0), (1, 4), (4, 1), (2, 2), (2, 3), (3, 2))
  expect_same(each(Shape.all).sized(outer_size).of(each(Shape.all).sized(inner_size)))
}

test "nested shapes agree with their symmetries written out" {
  (outer_size, inner_size) = each((2, 4), (4, 2), (3, 3))
  expect_same_polynomial(each(Shape.all).sized(outer_size).of(each(Shape.all).sized(inner_size)))
}

test "a sum inside a shape, or around one, counts what listing finds" {
  shape = each(Shape.all).sized(3)
  either = each(Shape.row, Shape.ring).sized(each(0..=2)).plus(Shape.ring.sized(2))
  expect_same(shape.of(either))
  expect_same(either.of(shape))
}

test "supplied symmetries inside a shape, or around one, count what listing finds" {
  rectangle = supplied(4, [[1, 0, 3, 2], [3, 2, 1, 0]])
  tetrahedron = supplied(4, [[1, 2, 0, 3], [1, 0, 3, 2]])
  hinge = supplied(3, [[2, 1, 0]])
  given = each(rectangle, tetrahedron, hinge)
  pair = each(Shape.row, Shape.ring).sized(2)
  expect_same(pair.of(given))
  expect_same(given.of(pair))
}

test "shapes nested three deep count what listing finds" {
  (outer_size, middle_size, inner_size) = each((2, 2, 2), (3, 2, 2), (2, 3, 2), (2, 2, 3))
  outer = each(Shape.row, Shape.ring).sized(outer_size)
  middle = each(Shape.row, Shape.flippable_ring).sized(middle_size)
  inner = each(Shape.row, Shape.ring).sized(inner_size)
  expect_same(outer.of(middle.of(inner)), 2)
  expect outer.index.of(middle.index).of(inner.index)
    == outer.index.of(middle.index.of(inner.index))
}

// Returns a structure whose largest alternative has this many positions.
fn random_structure(edit rng: Rng, size: Size, depth: Size) -> Modeled {
  decreases depth

  if depth == 0 { return random_leaf(edit rng, size) }
  part = rng.below(size + 1)
  match rng.below(4) {
    0 => random_structure(edit rng, part, depth - 1)
      .plus(random_structure(edit rng, size, depth - 1))
    1 => random_structure(edit rng, part, depth - 1)
      .beside(random_structure(edit rng, size - part, depth - 1))
    else => {
      factors = List.filled_by(size, i => i + 1).filter(factor => size % factor == 0)
      copies = rng.choice(factors) else 2
      random_structure(edit rng, copies, depth - 1)
        .of(random_structure(edit rng, size / copies, depth - 1))
    }
  }
}

fn random_leaf(edit rng: Rng, size: Size) -> Modeled {
  if Shape.all.get(rng.below(Shape.all.size + 2)) is some(shape) { return shape.sized(size) }

  var generator = List.filled_by(size, i => i)
  rng.shuffle(edit generator)
  supplied(size, [generator])
}

test "any mix of sums, products, nesting and supplied symmetries counts what listing finds" (
  seed: u64,
) {
  var rng = random.new(seed)
  size = rng.below(7)
  expect_same(random_structure(edit rng, size, 2))
}

fn expect_same_in_families(structure: Modeled, sizes: [Int]) {
  listed = structure.layouts.flat_map(layout => layout.distinct_in_families(sizes))
  index = structure.index
  expect index.count_families(sizes) == listed.size

  colors = sizes.sum()
  expect index.count_families_using_all(sizes)
    == listed.count(coloring => model.uses_every_color(coloring, colors))

  by_amounts =
    listed.group_by(coloring => model.in_families(model.amounts_in(coloring, colors), sizes))
  for amounts in model.sequences(colors, index.positions + 1) {
    families = model.in_families(amounts, sizes)
    if families.flat_map(family => family) != amounts { continue }
    expect index.count_families_with(families.map(family => family.reversed()))
      == (by_amounts.get(families)?.size else 0)
  }
}

const family_sizes: List<List<Int>> = [
  [],
  [0],
  [1, 1],
  [2],
  [0, 3],
  [2, 1],
  [4],
  [2, 2],
  [1, 3],
  [1, 2, 1],
]

test "each shape counts what listing finds, in families of colors" {
  expect_same_in_families(each(Shape.all).sized(each(0..=6)), each(family_sizes))
}

test "nested shapes count what listing finds, in families of five or six colors" {
  sizes: List<Int> = each([5], [3, 2], [2, 2, 2])
  expect_same_in_families(each(Shape.all).sized(2).of(each(Shape.row, Shape.ring).sized(2)), sizes)
}

test "any mix counts what listing finds, in families of colors" (seed: u64) {
  var rng = random.new(seed)
  size = rng.below(7)
  structure = random_structure(edit rng, size, 2)
  expect_same_in_families(structure, family_sizes[rng.below(family_sizes.size)])
}
