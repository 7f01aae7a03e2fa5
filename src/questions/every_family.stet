// Counts the arrangements that use every color of every family, by inclusion and exclusion.

import big { Nat }
import ../arithmetic/numbers { total_of }
import ../structure/structure { Structure }
import ./every_color { needing_all }
import ./families
import ./one_family

pub fn count(structure: Structure, sizes: [Int]) -> Nat {
  proved require every size in sizes { size >= 0 }
  claim if sizes.sum() > structure.tree().positions() { result.value() == 0 }
  claim if every size in sizes { size <= 1 } {
    result.value() == every_color.count_in(structure.tree(), sizes.sum())
  }

  colors = total_of(sizes) else return Nat.zero()
  if colors > structure.positions() { return Nat.zero() }
  if sizes.all(size => size <= 1) { return every_color.count(structure, colors) }
  if one_family.is_alone(sizes)
      and one_family.count_with_few_to_spare(structure, colors) is some(found) {
    return found
  }

  filling(structure, sizes.filter(size => size > 0).sorted(), [])
}

// The families have this many `colors` between them.
pub fn plainly_overflows(structure: Structure, sizes: [Int], colors: Size) -> Bool {
  proved require colors == sizes.sum(), every size in sizes { size >= 0 }

  every_color.plainly_overflows(structure, colors, sizes)
    or (one_family.is_alone(sizes) and one_family.plainly_overflows(structure, colors))
}

// Counts the arrangements that use every color of the `required` families, and any of the
// `optional` ones. Within a family it makes no difference which color is left out, so a family does
// without a color by being one smaller. Families of one size are next to each other, and are taken
// together.
fn filling(structure: Structure, required: [Int], optional: [Int]) -> Nat {
  proved require every size in required { size > 0 }
  proved require every size in optional { size >= 0 }
  decreases required.size

  size = required.first() else return families.count(structure, optional)
  alike = required.count(other => other == size)
  counts = List.filled_by(alike + 1, whole => {
    sizes = List.filled(whole, size) + List.filled(alike - whole, size - 1)

    // allow(deep-input): There's a level for each different size, and each one doubles the work.
    filling(structure, required[alike..], optional + sizes)
  })

  needing_all(counts)
}
