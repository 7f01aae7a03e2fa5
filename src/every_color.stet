// Counts the arrangements that use every color, by inclusion and exclusion.
//
// It takes the arrangements in all of the colors, subtracts those that do without each one, adds
// back those that do without each two, and so on. Each of those is an unrestricted count.

import big { Integer, Nat }
import ./numbers { Binomials, nat }
import ./structure { Structure }
import ./unrestricted

pub fn count(structure: Structure, colors: Int) -> Nat {
  if colors > structure.positions() { return Nat.zero() }

  needing_all(
    List.filled_by(
      colors + 1,
      allowed => unrestricted.count(structure, structure.root, nat(allowed)),
    )
  )
}

// `counts[i]` is the arrangements that may use only i of some colors, whichever those are. Returns
// how many use them all.
fn needing_all(counts: [Nat]) -> Nat {
  colors = counts.size - 1
  var total = Integer.from_int(0), binomials = Binomials()
  for allowed, count in counts {
    total = count.mul(binomials.choose(colors, allowed)).to_integer().sub(total)
  }

  if total.negative { panic("a count is below 0") }
  total.magnitude
}
