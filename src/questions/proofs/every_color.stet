// Shows that inclusion and exclusion on a structure's counts gives its polynomial's count.

part of every_color

proof fn too_many_colors_count_nothing(tree: Tree, colors: Int) {
  require colors >= 0
  claim if colors > tree.positions() { is_count(0, tree, colors) }

  whole = written(tree) else return
  writing.written_has_its_sizes(tree, whole)
  more_colors_count_more(tree, colors, colors)

  // No symmetry has a cycle for each color.
  prove every term in whole.terms() { cycles_in(term.key) <= tree.positions() }

  onto_colorings.sum_is_bounded(whole.terms(), colors)
}

spec fn are_counts_of(counts: [Int], tree: Tree) -> Bool {
  every allowed, count in counts {
    count == tree.count_in(allowed) and tree.is_whole_in(allowed)
  }
}

proof fn counts_give_the_count(tree: Tree, counts: [Int]) {
  spec colors = counts.size - 1

  require 0 <= colors <= tree.positions(), are_counts_of(counts, tree)

  claim is_count(alternating(counts, colors), tree, colors)

  prove counts == range_list(0, colors + 1).map(allowed => tree.count_in(allowed))
  whole = written(tree) else return
  counts_alternate_as_terms_do(tree, whole, counts, colors)
  onto_colorings.sum_ends_using_all(whole.terms(), colors)
  onto_colorings.sum_is_bounded(whole.terms(), colors)
  writing.written_has_its_count(tree, whole, colors)
}

proof fn counts_alternate_as_terms_do(tree: Tree, whole: WrittenOut, counts: [Int], colors: Int) {
  require identical(written(tree), some(whole)), are_counts_of(counts, tree)
  claim alternating(counts, colors) * whole.denominator.value()
    == sum_alternating(whole.terms(), colors, counts.size)
  decreases counts.size

  if counts.size > 0 {
    allowed = counts.size - 1
    counts_alternate_as_terms_do(tree, whole, counts[..allowed], colors)
    writing.written_has_its_count(tree, whole, allowed)
    onto_colorings.sum_takes_a_step(whole.terms(), colors, allowed)
  }
}

proof fn counts_give_enough(tree: Tree, counts: [Int]) {
  spec colors = counts.size - 1

  require colors >= 0, are_counts_of(counts, tree)
  require is_count(alternating(counts, colors), tree, colors)

  claim is_enough(alternating(counts, colors), tree, colors)

  whole = written(tree) else return
  more_colors_count_more(tree, 1, 1)
  if colors == 0 { return }
  writing.written_has_its_count(tree, whole, 1)
  writing.written_has_its_count(tree, whole, colors)
  onto_colorings.share_of_sum_uses_all(whole.terms(), colors)
  denominator_cancels(
    tree.count_in(colors),
    power(colors, colors - 1),
    alternating(counts, colors),
    tree.count_in(1),
    whole.denominator.value(),
  )
}

proof fn denominator_cancels(all: Int, factor: Int, using_all: Int, spare: Int, bottom: Int) {
  require bottom > 0, all * bottom <= factor * (using_all * bottom + spare * bottom)
  claim all <= factor * (using_all + spare)
}

pub proof fn enough_are_too_many(tree: Tree, colors: Int) {
  require colors >= 0
  claim if written(tree) is not none
      and colors <= tree.positions()
      and tree.count_in(1) <= 1 << 63
      and tree.count_in(colors) >= (1 << 64) * power(colors, colors - 1) {
    every count: Nat {
      if is_enough(count.value(), tree, colors) { count.value() >= 1 << 63 }
    }
  }
}

proof fn merges_are_enough(colors: Int, positions: Int, merges: Int, bits: Int) {
  require 0 <= colors <= positions, power(positions + 1, colors) <= merges < power(2, bits)
  claim power(2, bits) >= 2 * power(colors, colors - 1)

  tree.power_grows(colors, positions + 1, colors - 1)
}
