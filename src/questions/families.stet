// Counts a structure's arrangements in families of colors, part by part.
//
// The count is the average, over the renamings, of the arrangements that each leaves unchanged
// (de Bruijn's method). Those add and multiply as their structures do.

import big { Nat }
import ../arithmetic/numbers { divide_exactly, nat }
import ../specs/tree { Tree }
import ../structure/listing { Listing }
import ../structure/structure { Structure }
import ./renamings as renaming { Renamings, renaming_count, renamings_of, single_colors_have_one }
import ./unchanged_groups { Orbits }
import ./unrestricted

// An overflow is spotted from this many of a family's colors. Any more would only add to the count,
// and a family of a billion has too many renamings to say how many.
const enough_to_overflow = 16

pub fn count(structure: Structure, sizes: [Int]) -> Nat {
  proved require every size in sizes { size >= 0 }
  claim is_enough(result.value(), structure.tree(), cut_to(sizes, usable_in(structure.tree())))
  claim if every size in sizes { size <= 1 } {
    result.value() == structure.tree().count_in(sizes.sum())
  }

  usable = cut(sizes, max(structure.positions(), 1))
  named = unrestricted.count(structure, structure.root, nat(usable.sum()))
  if usable.all(size => size <= 1) {
    proof single_colors_have_one(usable)
    return named
  }

  divide_exactly(named.add(unchanged_by_the_others(structure, usable)), renaming_count(usable))
}

// Says whether there are so many arrangements in named colors that the renamings can't bring them
// within an Int.
pub fn plainly_overflows(structure: Structure, sizes: [Int]) -> Bool {
  spec usable = cut_to(sizes, usable_in(structure.tree()))

  proved require every size in sizes { size >= 0 }
  claim if result and every size in sizes {
    min(size, structure.tree().positions()) <= enough_to_overflow
  } {
    every count: Nat {
      if is_enough(count.value(), structure.tree(), usable) { count.value() >= 1 << 63 }
    }
  }

  few = cut(sizes, structure.positions().clamp(1, enough_to_overflow))
  prove if every size in sizes {
    min(size, structure.tree().positions()) <= enough_to_overflow
  } {
    few == usable
  }

  unrestricted.plainly_overflows(structure, nat(few.sum()), renaming_count(few).bit_length())
}

fn cut(sizes: [Int], most: Int) -> List<Int> {
  claim result == cut_to(sizes, most)

  sizes.map(size => min(size, most))
}

// Adds up the arrangements that each renaming leaves unchanged, but for the one that does nothing.
fn unchanged_by_the_others(structure: Structure, sizes: [Int]) -> Nat {
  renamings = Renamings(sizes)
  colors = List.filled_by(renamings.kinds(), kind => nat(renamings.colors_kept(kind)))
  var total = Nat.zero()
  for kind, count in unchanged(structure, structure.root, renamings, colors) {
    if renamings.period(kind) > 1 { total = total.add(count.mul(renamings.count_of(kind))) }
  }

  total
}

// Returns the arrangements of a part that each kind of renaming leaves unchanged. `held` has the
// same for what's at each of its positions.
fn unchanged(structure: Structure, root: Size, renamings: Renamings, held: [Nat]) -> List<Nat> {
  var found = Map<Size, List<Nat>>()
  for visit in structure.visits(root) {
    counts = match structure.part(visit.at).step {
      :listed(listing) => List.filled_by(held.size, kind => average(listing, renamings, kind, held))
      :unordered(size) => List.filled_by(
        held.size,
        kind => unchanged_groups.unchanged(size, orbits_of(renamings, kind, held, size)),
      )
      :sum(left, right) =>
        List.filled_by(held.size, kind => found[left][kind].add(found[right][kind]))
      :product(left, right) =>
        List.filled_by(held.size, kind => found[left][kind].mul(found[right][kind]))
      // allow(may-not-terminate): The outer part comes earlier in the list.
      :nest(outer, inner) => unchanged(structure, outer, renamings, found[inner])
    }

    found[visit.at] = counts
    for at in visit.finished { found.swap_remove(at) }
  }

  found.swap_remove(root) else panic("the root is the last part to be visited")
}

// Each position in a cycle holds what the one before it does, renamed. So going all the way around
// has to leave that unchanged.
fn average(listing: Listing, renamings: Renamings, kind: Size, held: [Nat]) -> Nat {
  var total = Nat.zero()
  for term in listing.terms {
    var ways = term.value
    for cycles in term.key {
      ways = ways.mul(held[renamings.repeated(kind, cycles.length)].pow(cycles.count))
    }

    total = total.add(ways)
  }

  divide_exactly(total, listing.symmetry_count())
}

// Sorts what a position may hold by how many repeats of a renaming bring it back, up to `longest`.
fn orbits_of(renamings: Renamings, kind: Size, held: [Nat], longest: Size) -> List<Orbits> {
  period = renamings.period(kind)
  var found = List<Orbits>()
  for length in 1..=min(period, longest) {
    if period % length != 0 { continue }

    var members = held[renamings.repeated(kind, length)]
    for shorter in found {
      if length % shorter.length == 0 {
        members = members.checked_sub(shorter.members) else panic("a count is below 0")
      }
    }

    if not members.is_zero() { found.push(Orbits { length, members }) }
  }

  found
}

// The claims are written in terms of these definitions, which are never compiled.

// No arrangement uses more of a family's colors than it has positions.
pub spec fn usable_in(tree: Tree) -> Int { max(tree.positions(), 1) }

pub spec fn cut_to(sizes: [Int], most: Int) -> [Int] { sizes.map(size => min(size, most)) }

// Renaming makes no more arrangements the same than there are renamings.
pub spec fn is_enough(count: Int, tree: Tree, sizes: [Int]) -> Bool {
  count * renamings_of(sizes) >= tree.count_in(sizes.sum())
}
