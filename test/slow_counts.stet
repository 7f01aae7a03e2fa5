// Counts that are too slow for the other tests, so they're run as a program. The answers were
// worked out separately, from closed formulas, or modulo a prime by putting roots of unity for the
// colors.

import symmetry { flippable_ring, from_symmetries, ring, row, unordered }
import ../tests/helpers/remainders { remainder }

// The answers that needed roots of unity were worked out modulo this prime.
const other_prime = 924_397_949

data WrongCount { structure: Text, got: Text }

fn check(structure: Str, got: Str, expected: Str) {
  if got != expected { fail WrongCount { structure, got } }
}

fn every_permutation(size: Size) -> List<List<Int>> {
  var all: List<List<Int>> = [[]]
  for added in 0..size {
    all = all.flat_map(
      shorter => List.filled_by(added + 1, at => shorter[..at] + [added] + shorter[at..])
    )
  }

  all
}

fn main() {
  bracelets = flippable_ring(100_000).big_count_with([50_000, 50_000])
  check("100,000 beads", "{remainder(bracelets)}", "642829503")

  check("the ring whose size is the largest prime", "{ring((1 << 56) - 5).count(1)}", "1")

  crowd = unordered(45)
  check("a group of 45", "{crowd.count(3)} {crowd.count_with([15, 15, 15])}", "1081 1")

  league = unordered(7).of(unordered(7))
  check("7 teams of 7", "{league.count(3)} {league.count_with([24, 25])}", "26978328 169")

  // These write the polynomial out, so their answers are those from before it was held in parts.
  check("the terms of 7 teams of 7", "{league.terms().size}", "62864")
  check("7 teams of 7 in four amounts", "{league.count_with([12, 12, 12, 13])}", "66144966")

  necklace = ring(60).of(flippable_ring(6))
  check(
    "a ring of 60 bracelets",
    "{necklace.big_count(2)}",
    "114406286212411489636602220057401170742211908649205950000224084037",
  )

  check(
    "a ring of 60 bracelets, half in each color",
    "{necklace.big_count_with([180, 180])}",
    "3752025872544929630847314371148225954589585711610330753967041727",
  )

  heap = unordered(60).of(flippable_ring(6)).big_count_with([120, 120, 120])
  check("a heap of 60 bracelets in three amounts", "{remainder(heap, other_prime)}", "836187947")

  longest = ring(360).of(flippable_ring(6)).big_count_with([720, 720, 720])
  check(
    "a ring of 360 bracelets in three amounts",
    "{remainder(longest, other_prime)}",
    "124222721",
  )

  unnamed = ring(360).of(flippable_ring(6)).big_count_families_with([[720, 720, 720]])
  check(
    "a ring of 360 bracelets in a family of three amounts",
    "{remainder(unnamed, other_prime)}",
    "284885799",
  )

  parted = row(40).big_count_families([1_000_000_000])
  check("40 people in any number of groups", "{parted}", "157450588391204931289324344702531067")

  mixed = unordered(100).of(unordered(100)).big_count_using_all(10)
  check("100 teams of 100 using ten colors", "{remainder(mixed)}", "977026700")

  filled = row(100_000).big_count_families_using_all([1, 2, 3, 4])
  check("a row of 100,000 using four families", "{remainder(filled)}", "339370910")

  seated = ring(3000).big_count_using_all(3000)
  check("3,000 guests at a round table", "{remainder(seated)}", "196447137")

  named = unordered(6).of(unordered(6)).big_count_with(List.filled(36, 1))
  check("36 people in 6 teams", "{named}", "3708580189773818399040")

  pairs = unordered(5000).of(unordered(2)).count_families_with([[5000, 5000]])
  check("5,000 pairs in two unnamed halves", "{pairs}", "2501")

  pair_or_triple = unordered(2).plus(unordered(3))
  roles = unordered(200_000).of(pair_or_triple).count_families_with([[1, 1], [499_998]])
  check("two unnamed roles among 200,000 teams", "{roles}", "5")

  kinds = row(1000).count_families_using_all([998])
  check("a row of 1,000 in 998 kinds", "{kinds}", "124417541250")

  refused = "{unordered(40).of(unordered(25)).count_families_using_all([500])}" catch e { "{e}" }
  check("40 teams of 25 in 500 kinds", refused, "the count is too large for an Int")

  check("40,320 symmetries", "{from_symmetries(every_permutation(8))}", "{unordered(8)}")
}
