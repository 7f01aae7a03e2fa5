// Counts the ways to fill an unordered group that a renaming leaves unchanged.
//
// The renaming moves the things that a position may hold around in orbits. A group is unchanged if
// it has equally many of each thing in an orbit.

import big { Nat }
import ../arithmetic/numbers { Binomials, common_multiple, divide_exactly, nat }
import ../polynomial/cycle_type { Positive }

// The orbits of one length, which have this many `members` between them.
pub data Orbits { length: Positive, members: Nat }

pub fn unchanged(size: Size, all_orbits: [Orbits]) -> Nat {
  var period = 1, orbit_count = Nat.zero()
  for orbits in all_orbits {
    period = common_multiple(period, orbits.length)
    orbit_count = orbit_count.add(divide_exactly(orbits.members, nat(orbits.length)))
  }

  // For sizes that are a period apart, the counts are a polynomial's values. It has a coefficient
  // for each orbit, so a few small groups give the count for one of any size.
  if orbit_count.to_integer().to_int() is some(few) and size / (i128(few) + period) > few {
    samples = counts_for(List.filled_by(few, at => size % period + at * period), all_orbits)
    return extrapolate(samples, size / period)
  }

  counts_for([size], all_orbits)[0]
}

// This is Newton's identity, with its terms gathered by orbit. The sizes have to be rising.
fn counts_for(sizes: [Int], all_orbits: [Orbits]) -> List<Nat> {
  // For each length, the counts so far are added up by their size's remainder.
  var smaller = all_orbits.map(orbits => List.filled(orbits.length, Nat.zero()))
  var counts = List<Nat>(), size = 0, count = nat(1)
  for wanted in sizes {
    while size < wanted {
      var total = Nat.zero()
      for at, orbits in all_orbits {
        edit latest = smaller[at][size % orbits.length]
        latest = latest.add(count)
        total = total.add(orbits.members.mul(smaller[at][(size + 1) % orbits.length]))
      }

      size += 1
      count = divide_exactly(total, nat(size))
    }

    counts.push(count)
  }

  counts
}

// Returns a polynomial's value at `at` from those at 0, 1, 2 and so on, by forward differences.
fn extrapolate(take values: List<Nat>, at: Size) -> Nat {
  var differences = values, total = Nat.zero(), binomials = Binomials()
  for order in 0..min(differences.size, at + 1) {
    total = total.add(differences[0].mul(binomials.choose(at, order)))
    differences = List.filled_by(differences.size - 1, i => {
      differences[i + 1].checked_sub(differences[i]) else panic("a difference is below 0")
    })
  }

  total
}
