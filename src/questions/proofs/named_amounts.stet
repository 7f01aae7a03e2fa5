// Lemmas that show that a sum's alternatives can be counted separately.

part of named_amounts

pub spec fn is_count(count: Nat, tree: Tree, amounts: [Int]) -> Bool {
  if written(tree) is some(whole) { whole.evaluates_with(amounts, count.value()) }
}

spec fn use_same_amounts(ours: [Int], theirs: [Int]) -> Bool {
  is_permutation(ours.filter(amount => amount > 0), theirs.filter(amount => amount > 0))
}

proof fn unused_colors_change_nothing(tree: Tree, ours: [Int], theirs: [Int]) {
  require every amount in ours + theirs { amount >= 0 }
  require use_same_amounts(ours, theirs)
  claim if written(tree) is some(whole) {
    whole.numerator_with(ours) == whole.numerator_with(theirs)
  }

  whole = written(tree) else return
  turns = ours.filter(amount => amount > 0)
  term_amounts.turns_can_be_sorted(whole.terms(), ours, turns)
  term_amounts.turns_can_be_sorted(whole.terms(), theirs, turns)
}

proof fn other_sizes_count_nothing(tree: Tree, amounts: [Int]) {
  claim if written(tree) is some(whole)
      and (not tree.span().has(amounts.sum()) or amounts.sum() > 1 << 56) {
    whole.numerator_with(amounts) == 0
  }

  whole = written(tree) else return
  writing.written_has_its_sizes(tree, whole)
  if not tree.span().has(amounts.sum()) {
    term_amounts.other_sizes_count_nothing(whole.numerator, tree.span(), amounts)
  }
}

proof fn counts_add(ours: Nat, theirs: Nat, left: Tree, right: Tree, amounts: [Int]) {
  require is_count(ours, left, amounts), is_count(theirs, right, amounts), amounts.size <= 1 << 48
  claim if written(:sum(left, right)) is some(whole) {
    whole.evaluates_with(amounts, ours.value() + theirs.value())
  }

  whole = written(:sum(left, right)) else return
  a = written(left) else return
  b = written(right) else return
  prove whole.is_sum_of(a, b)
  writing.is_whole(
    whole.numerator_with(amounts),
    whole.denominator.value(),
    a.numerator_with(amounts) * b.denominator.value()
      + b.numerator_with(amounts) * a.denominator.value(),
    a.denominator.value() * b.denominator.value(),
    ours.value() + theirs.value(),
  )
}
