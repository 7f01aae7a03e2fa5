// Counts the ways to fill an unordered group that a renaming leaves unchanged.
//
// The renaming moves the things that a position may hold around in orbits. A group is unchanged if
// it has equally many of each thing in an orbit.

import big { Nat }
import ./cycle_type { Positive }
import ./numbers { divide_exactly, nat }

// The orbits of one length, which have this many `members` between them.
pub data Orbits { length: Positive, members: Nat }

// This is Newton's identity, with its terms gathered by orbit.
pub fn unchanged(size: Size, all_orbits: [Orbits]) -> Nat {
  // For each length, the counts so far are added up by their size's remainder.
  var smaller = all_orbits.map(orbits => List.filled(orbits.length, Nat.zero())), count = nat(1)
  for next in 1..=size {
    var total = Nat.zero()
    for at, orbits in all_orbits {
      edit latest = smaller[at][(next - 1) % orbits.length]
      latest = latest.add(count)
      total = total.add(orbits.members.mul(smaller[at][next % orbits.length]))
    }

    count = divide_exactly(total, nat(next))
  }

  count
}
