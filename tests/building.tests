// Structures that are built from earlier ones, so that their parts are used many times.

import symmetry { CycleIndex, row, unordered }
import ./large { outline }

fn sum_of(alternatives: [CycleIndex]) -> CycleIndex {
  var sum = alternatives[0]
  for alternative in alternatives[1..] { sum = sum.plus(alternative) }
  sum
}

// The binary trees that have this many leaves.
pub fn trees(leaves: Size) -> CycleIndex {
  var by_leaves: List<CycleIndex> = [row(0), row(1)]
  for n in 2..=leaves {
    by_leaves.push(
      sum_of(List.filled_by(n - 1, k => by_leaves[k + 1].beside(by_leaves[n - k - 1])))
    )
  }

  by_leaves[leaves]
}

// The same, if a tree's two branches may swap.
fn mobiles(leaves: Size) -> CycleIndex {
  var by_leaves: List<CycleIndex> = [row(0), row(1)]
  for n in 2..=leaves {
    var kinds = List.filled_by((n - 1) / 2, k => by_leaves[k + 1].beside(by_leaves[n - k - 1]))
    if n % 2 == 0 { kinds.push(unordered(2).of(by_leaves[n / 2])) }
    by_leaves.push(sum_of(kinds))
  }

  by_leaves[leaves]
}

test "binary trees are built from smaller ones" {
  expect trees(10).count_with([5, 5]) == 1_225_224
  expect outline(trees(400).big_count(1)) == "237 117673618190 109110435"
}

test "binary trees whose branches swap are built from smaller ones" {
  expect mobiles(10).count(1) == 98
  expect outline(mobiles(400).big_count(1)) == "154 406928740455 470156586"
}
