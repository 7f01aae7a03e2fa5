// Says what a structure's description means. It's all for claims, and none of it is compiled.

import ./numbers { multiset_count }
import ./polynomial { Terms, sum_at }

pub spec type Tree =
  | listed(Terms, Int)
  | unordered(Int)
  | sum(Tree, Tree)
  | product(Tree, Tree)
  | nest(Tree, Tree)

pub spec fn Tree.positions(self) -> Int {
  match self {
    :listed(_, size) | :unordered(size) => size
    :sum(left, right) => max(left.positions(), right.positions())
    :product(left, right) => left.positions() + right.positions()
    :nest(outer, inner) => outer.positions() * inner.positions()
  }
}

pub spec fn Tree.is_one_size(self) -> Bool {
  match self {
    :listed(_, _) | :unordered(_) => true
    :sum(left, right) =>
      left.is_one_size() and right.is_one_size() and left.positions() == right.positions()
    :product(left, right) | :nest(left, right) => left.is_one_size() and right.is_one_size()
  }
}

pub spec fn Tree.count_in(self, colors: Int) -> Int {
  match self {
    :listed(terms, _) => sum_at(terms, colors) / max(sum_at(terms, 1), 1)
    :unordered(size) => multiset_count(size, colors)
    :sum(left, right) => left.count_in(colors) + right.count_in(colors)
    :product(left, right) => left.count_in(colors) * right.count_in(colors)
    :nest(outer, inner) => outer.count_in(inner.count_in(colors))
  }
}

pub spec fn Tree.is_whole_in(self, colors: Int) -> Bool {
  match self {
    :listed(terms, _) => @count_in(colors) * sum_at(terms, 1) == sum_at(terms, colors)
    :unordered(_) => true
    :sum(left, right) | :product(left, right) =>
      left.is_whole_in(colors) and right.is_whole_in(colors)
    :nest(outer, inner) => inner.is_whole_in(colors) and outer.is_whole_in(inner.count_in(colors))
  }
}
