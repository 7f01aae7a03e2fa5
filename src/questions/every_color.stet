// Counts the arrangements that use every color, by inclusion and exclusion.
//
// It takes the arrangements in all of the colors, subtracts those that do without each one, adds
// back those that do without each two, and so on. Each of those is an unrestricted count.

part proofs/every_color

import big { Integer, Nat, power }
import ../arithmetic/numbers { Binomials, binomial, nat }
import ../overflow/large_alternatives
import ../polynomial/cycle_type { cycles_in }
import ../polynomial/writing { written }
import ../polynomial/written_out { WrittenOut }
import ../specs/onto_colorings { sum_alternating, sum_using_all }
import ../specs/tree { Tree, more_colors_count_more }
import ../structure/structure { Structure }
import ./renamings { renaming_count }
import ./unrestricted

// An overflow is spotted from the arrangements in at most this many colors.
const few_colors = 16

pub fn count(structure: Structure, colors: Int) -> Nat {
  proved require colors >= 0
  claim is_count(result.value(), structure.tree(), colors)
  claim is_enough(result.value(), structure.tree(), colors)

  proof too_many_colors_count_nothing(structure.tree(), colors)
  if colors > structure.positions() { return Nat.zero() }

  counts = List.filled_by(
    colors + 1,
    allowed => unrestricted.count(structure, structure.root, nat(allowed)),
  )

  proof counts_give_the_count(structure.tree(), values_of(counts))
  proof counts_give_enough(structure.tree(), values_of(counts))
  needing_all(counts)
}

// Says whether the count is plainly too large for an Int. `sizes` are the families among the
// colors.
//
// Any arrangement in a few colors that has room for them all comes of merging colors in one that
// uses them all. So it's enough that those are too many, with bits to spare for how many can come
// of the same one.
pub fn plainly_overflows(structure: Structure, colors: Int, sizes: [Int] = []) -> Bool {
  proved require colors >= 0
  claim if result { colors <= structure.tree().positions() }
  claim if result and colors <= few_colors {
    structure.tree().count_in(colors) >= (1 << 64) * power(colors, colors - 1)
  }

  if colors > structure.positions() { return false }

  // With this much room, only the commonest color has to be split. Each of the few is then that
  // one, or one of the others, or unused. This comes first because it doesn't count the renamings.
  if colors > few_colors {
    merges = nat(colors + 2).pow(few_colors)
    if too_many_merged(structure, few_colors, few_colors * colors, merges) { return true }
  }

  // Otherwise, there's a way to merge for each list of amounts and each renaming.
  few = min(colors, few_colors)
  merges = nat(structure.positions() + 1).pow(few).mul(renaming_count(sizes))
  proof merges_are_enough(few, structure.positions(), merges.value(), merges.bit_length())
  too_many_merged(structure, few, colors, merges)
}

fn too_many_merged(structure: Structure, few: Size, positions: Int, merges: Nat) -> Bool {
  large_alternatives.plainly_overflows(
    structure,
    structure.root,
    nat(few),
    positions,
    merges.bit_length(),
  )
}

// `counts[i]` is the arrangements that may use only i of some colors, whichever those are. Returns
// how many use them all.
pub fn needing_all(counts: [Nat]) -> Nat {
  claim result.value() == alternating(values_of(counts), counts.size - 1)

  colors = counts.size - 1
  var total = Integer.from_int(0), binomials = Binomials()
  for allowed, count in counts {
    invariant total.value() == alternating(values_of(counts)[..allowed], colors)

    total = count.mul(binomials.choose(colors, allowed)).to_integer().sub(total)
  }

  if total.negative { panic("a count is below 0") }
  total.magnitude
}

// The claims are written in terms of these definitions, which are never compiled.

// It's what inclusion and exclusion gives. If there's a polynomial, it's also the average of the
// colorings that use every color and that a symmetry leaves unchanged.
pub spec fn is_count(count: Int, tree: Tree, colors: Int) -> Bool {
  count == count_in(tree, colors)
    and if written(tree) is some(whole) {
      count * whole.denominator.value() == sum_using_all(whole.terms(), colors)
        and count <= tree.count_in(colors)
    }
}

// It's at least a share of the unrestricted count, less one for each alternative.
pub spec fn is_enough(count: Int, tree: Tree, colors: Int) -> Bool {
  if written(tree) is not none and colors <= tree.positions() {
    tree.count_in(colors) <= power(colors, colors - 1) * (count + tree.count_in(1))
  }
}

pub spec fn count_in(tree: Tree, colors: Int) -> Int {
  if colors > tree.positions() { return 0 }
  alternating(range_list(0, colors + 1).map(allowed => tree.count_in(allowed)), colors)
}

spec fn alternating(counts: [Int], colors: Int) -> Int {
  decreases counts.size

  last = counts.last() else return 0
  last * binomial(colors, counts.size - 1) - alternating(counts[..counts.size - 1], colors)
}

spec fn values_of(counts: [Nat]) -> [Int] { counts.map(count => count.value()) }
