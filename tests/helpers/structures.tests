// Structures that several files of tests use.

import symmetry { CycleIndex, ring, unordered }

pub fn teams(count: Size, size: Size) -> CycleIndex { unordered(count).of(unordered(size)) }

// The sum of a ring of each size.
pub fn rings_from(smallest: Size, largest: Size) -> CycleIndex {
  var rings = ring(smallest)
  for size in smallest + 1..=largest { rings = rings.plus(ring(size)) }
  rings
}
