// Lemmas that show that adding and multiplying the bounds for each size gives bounds.

part of shares

proof fn equal_ratios(share: Rounded?, ours: Ratio, theirs: Ratio, rounding: Rounding) {
  require ours.equals(theirs)
  claim if is_bound(share, ours, rounding) { is_bound(share, theirs, rounding) }
}

proof fn over_one_bottom(
  ours: Rounded?,
  left: Fraction,
  theirs: Rounded?,
  right: Fraction,
  size: Int,
  rounding: Rounding,
) {
  spec sum = left.plus(right).at(size)
  spec a = Ratio { ..sum, top: left.at(size).top * right.bottom }
  spec b = Ratio { ..sum, top: right.at(size).top * left.bottom }

  claim sum.top == a.top + b.top
  claim if is_bound(ours, left.at(size), rounding) and is_bound(theirs, right.at(size), rounding) {
    is_bound(ours, a, rounding)
      and is_bound(theirs, b, rounding)
      and (if ours is none { is_bound(theirs, sum, rounding) })
      and if theirs is none { is_bound(ours, sum, rounding) }
  }

  if not is_bound(ours, left.at(size), rounding) or not is_bound(theirs, right.at(size), rounding) {
    return
  }

  equal_ratios(ours, left.at(size), a, rounding)
  equal_ratios(theirs, right.at(size), b, rounding)
}

spec fn without(list: [Item], size: Int) -> [Item] {
  opaque

  claim every at: Powers {
    coefficient(result, at) == if at == sized(size) { 0 } else { coefficient(list, at) }
  }

  decreases list.size

  last = list.last() else return []
  without(list[..list.size - 1], size) + if last.powers == sized(size) { [] } else { [last] }
}

proof fn one_size_is_taken_out(left: [Item], right: [Item], taken: Int, size: Int) {
  claim convolution(left, right, sized(size))
    == convolution(without(left, taken), right, sized(size))
      + coefficient(left, sized(taken)) * coefficient(right, sized(size - taken))
  claim convolution(without(left, taken), right, sized(size)) >= 0
  decreases left.size

  unfold without(left, taken)
  if left.size > 0 {
    one_size_is_taken_out(left[..left.size - 1], right, taken, size)
  }
}

// What's `left` of our polynomial adds nothing to a size, if no two sizes that are kept make it up.
proof fn nothing_else_adds(ours: Shares, theirs: Shares, left: [Item], size: Size) {
  require ours.plan == theirs.plan, ours.plan.rounding.is_up, is_admitted(size, ours, theirs)
  require every at: Powers { coefficient(left, at) <= coefficient(ours.exact.top, at) }
  require every kept, _ in ours.by_size {
    coefficient(left, sized(kept)) == 0 or kept > size or not theirs.by_size.has(size - kept)
  }

  claim convolution(left, theirs.exact.top, sized(size)) == 0

  agreement.each_item_counts(left)
  prove every item in left {
    item.weight == 0 or coefficient(theirs.exact.top, sized(size).minus(item.powers)) == 0
  } by {
    if item.weight > 0 and item.powers == sized(item.powers.blue) and item.powers.blue <= size {
      (taken, rest) = (item.powers.blue, size - item.powers.blue)
      prove ours.exact.at(taken).top > 0
      if theirs.exact.at(rest).top > 0 {
        prove ours.plan.admits(taken, ours.fewest, ours.most)
          and theirs.plan.admits(rest, theirs.fewest, theirs.most)
      }
    }
  }
}
