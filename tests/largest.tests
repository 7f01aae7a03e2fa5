// Structures that have the most positions allowed, or nearly.

import big { Nat }
import symmetry { ring, unordered }

const most = 1 << 56

test "a ring of rings with the most positions is counted for amounts" {
  rings = ring(1 << 28).of(ring(1 << 28))
  (amounts, count) = each(([most - 1, 1], 1), ([most - 2, 2], 1 << 28))
  expect rings.count_with(amounts) == count
  expect rings.big_count_with(amounts) == Nat.from_u64(u64(count))

  families: List<List<Int>> = [[most - 2], [1, 1]]
  expect rings.count_families_with(families) == 1 << 28
  expect rings.big_count_families_with(families) == Nat.from_u64(1 << 28)
}

test "a ring of huge teams is counted for amounts" {
  expect ring(8).of(unordered(8_006_399_337_547_549)).count_with([64_051_194_700_380_391, 1]) == 1
}
