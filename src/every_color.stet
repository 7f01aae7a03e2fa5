// Counts the arrangements that use every color, by inclusion and exclusion.
//
// It takes the arrangements in all of the colors, subtracts those that do without each one, adds
// back those that do without each two, and so on. Each of those is an unrestricted count.

import big { Integer, Nat }
import ./amounts { total_of }
import ./families
import ./numbers { Binomials, nat }
import ./structure { Structure }
import ./unrestricted

pub fn count(structure: Structure, colors: Int) -> Nat {
  if colors > structure.positions() { return Nat.zero() }

  needing_all(
    List.filled_by(
      colors + 1,
      allowed => unrestricted.count(structure, structure.root, nat(allowed)),
    )
  )
}

pub fn count_in_families(structure: Structure, sizes: [Int]) -> Nat {
  colors = total_of(sizes) else return Nat.zero()
  if colors > structure.positions() { return Nat.zero() }
  if sizes.all(size => size <= 1) { return count(structure, colors) }

  filling(structure, sizes.filter(size => size > 0).sorted(), [])
}

// Counts the arrangements that use every color of the `required` families, and any of the
// `optional` ones. Within a family it makes no difference which color is left out, so a family does
// without a color by being one smaller. Families of one size are next to each other, and are taken
// together.
fn filling(structure: Structure, required: [Int], optional: [Int]) -> Nat {
  decreases required.size

  size = required.first() else return families.count(structure, optional)
  alike = required.count(other => other == size)
  counts = List.filled_by(alike + 1, whole => {
    sizes = List.filled(whole, size) + List.filled(alike - whole, size - 1)
    filling(structure, required[alike..], optional + sizes)
  })

  needing_all(counts)
}

// `counts[i]` is the arrangements that may use only i of some colors, whichever those are. Returns
// how many use them all.
fn needing_all(counts: [Nat]) -> Nat {
  colors = counts.size - 1
  var total = Integer.from_int(0), binomials = Binomials()
  for allowed, count in counts {
    total = count.mul(binomials.choose(colors, allowed)).to_integer().sub(total)
  }

  if total.negative { panic("a count is below 0") }
  total.magnitude
}
