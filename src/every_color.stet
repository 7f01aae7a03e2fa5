// Counts the arrangements that use every color, by inclusion and exclusion.
//
// It takes the arrangements in all of the colors, subtracts those that do without each one, adds
// back those that do without each two, and so on. Each of those is an unrestricted count.

import big { Integer, Nat }
import ./amounts { total_of }
import ./families
import ./numbers { Binomials, nat }
import ./renamings { renaming_count }
import ./roomy
import ./structure { Structure }
import ./unrestricted

// An overflow is spotted from the arrangements in at most this many colors.
const few_colors = 16

pub fn count(structure: Structure, colors: Int) -> Nat {
  if colors > structure.positions() { return Nat.zero() }

  needing_all(
    List.filled_by(
      colors + 1,
      allowed => unrestricted.count(structure, structure.root, nat(allowed)),
    )
  )
}

pub fn count_in_families(structure: Structure, sizes: [Int]) -> Nat {
  colors = total_of(sizes) else return Nat.zero()
  if colors > structure.positions() { return Nat.zero() }
  if sizes.all(size => size <= 1) { return count(structure, colors) }

  filling(structure, sizes.filter(size => size > 0).sorted(), [])
}

// Says whether the count is plainly too large for an Int. `sizes` are the families among the
// colors.
//
// Any arrangement in a few colors that has room for them all comes of merging colors in one that
// uses them all. So it's enough that those are too many, with bits to spare for how many can come
// of the same one.
pub fn plainly_overflows(structure: Structure, colors: Int, sizes: [Int] = []) -> Bool {
  if colors > structure.positions() { return false }

  // With this much room, only the commonest color has to be split. Each of the few is then that
  // one, or one of the others, or unused. This comes first because it doesn't count the renamings.
  if colors > few_colors {
    merges = nat(colors + 2).pow(few_colors)
    if too_many_merged(structure, few_colors, few_colors * colors, merges) { return true }
  }

  // Otherwise, there's a way to merge for each list of amounts and each renaming.
  few = min(colors, few_colors)
  merges = nat(structure.positions() + 1).pow(few).mul(renaming_count(sizes))
  too_many_merged(structure, few, colors, merges)
}

fn too_many_merged(structure: Structure, few: Size, positions: Int, merges: Nat) -> Bool {
  roomy.overflows(structure, structure.root, nat(few), positions, merges.bit_length())
}

// Counts the arrangements that use every color of the `required` families, and any of the
// `optional` ones. Within a family it makes no difference which color is left out, so a family does
// without a color by being one smaller. Families of one size are next to each other, and are taken
// together.
fn filling(structure: Structure, required: [Int], optional: [Int]) -> Nat {
  decreases required.size

  size = required.first() else return families.count(structure, optional)
  alike = required.count(other => other == size)
  counts = List.filled_by(alike + 1, whole => {
    sizes = List.filled(whole, size) + List.filled(alike - whole, size - 1)
    filling(structure, required[alike..], optional + sizes)
  })

  needing_all(counts)
}

// `counts[i]` is the arrangements that may use only i of some colors, whichever those are. Returns
// how many use them all.
fn needing_all(counts: [Nat]) -> Nat {
  colors = counts.size - 1
  var total = Integer.from_int(0), binomials = Binomials()
  for allowed, count in counts {
    total = count.mul(binomials.choose(colors, allowed)).to_integer().sub(total)
  }

  if total.negative { panic("a count is below 0") }
  total.magnitude
}
