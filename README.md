# symmetry
How many different bracelets, test layouts or teams of teams are there, once rotations and
reorderings are ignored? This Stet package counts them exactly, and lists none. You describe a
structure, and it keeps the structure's *cycle index*, a polynomial that records how each symmetry
cycles the positions. The counts come from that (Pólya's method). The polynomial is held in the
parts that you described, and is only written out when a question needs it, or that's the quicker
way.

Add it to a project with `stet add DIR local/symmetry`, where DIR is this folder.

```stet
import local/symmetry { flippable_ring, from_symmetries, ring, row, unordered }

fn main() {
  bracelet = flippable_ring(6)
  Console.print("{bracelet}")  // (a1^6 + 3 a1^2 a2^2 + 4 a2^3 + 2 a3^2 + 2 a6) / 12
  Console.print("{bracelet.count(3)}")  // 92 in three colors
  Console.print("{bracelet.count_with([2, 2, 2])}")  // 11 with two beads of each
  Console.print("{bracelet.count_families([3])}")  // 22 if the three colors may trade places
  Console.print("{bracelet.count_families_with([[2, 2], [2]])}")  // 8 if only the first two may
  Console.print("{bracelet.count_using_all(3)}")  // 56 of the 92 use all three colors
  Console.print("{bracelet.count_families_using_all([3])}")  // 14 of the 22 do

  league = unordered(3).of(unordered(4))  // Three teams of four
  Console.print("{league.count_with([6, 6])}")  // 5 from six seniors and six juniors

  bench = ring(4).of(row(2)).beside(unordered(2))  // A turntable of racks, and two spares
  Console.print("{bench.count_with([7, 3])}")  // 24

  // Each symmetry lists where the positions 0, 1 and 2 move to.
  triangle = from_symmetries([[0, 1, 2], [1, 2, 0]]) catch :not_closed(missing) {
    Console.print("{missing.symmetry} is missing")  // [2, 0, 1] is missing
    return
  }

  Console.print("{triangle.count(2)}")
}
```
demo/main.stet is a longer example, which `stet run demo/main.stet` builds and runs.

| Structure | What counts as the same |
|-|-|
| `row(n)` | Nothing. The order is fixed. |
| `ring(n)` | Rotations. |
| `flippable_ring(n)` | Rotations and reflections. |
| `unordered(n)` | Any reordering. |
| `from_symmetries(lists)` | The permutations that you supply. It fails with `InvalidSymmetries` if there are none, one is malformed, or they aren't closed under composition. |
| `a.beside(b)` | Multiplies: `a` and `b` side by side, each with its own symmetries. |
| `a.of(b)` | Nests: a copy of `b` at each position of `a`. A copy moves as a whole, so flipping a ring of rows doesn't reverse the rows. |
| `a.plus(b)` | Adds: an arrangement of `a`, or else one of `b`. |

| Question | Answer |
|-|-|
| `count(colors)` | The arrangements in that many colors, which needn't all be used. |
| `count_with(amounts)` | The arrangements that use color `i` exactly `amounts[i]` times. It's 0 if the amounts don't add up to the positions. In a sum, it counts the alternatives of the size that they add up to. |
| `count_families(sizes)` | The arrangements when the colors come in families of these sizes, and needn't all be used. `[2, 1]` is two colors that may trade places, and a third that stays itself. |
| `count_families_with(families)` | The same, with a list of amounts for each family. `[[4, 2]]` uses one color four times and the other twice, whichever is which. |
| `count_using_all(colors)` | The arrangements that use each of that many colors at least once. It's 0 if there are more colors than positions. |
| `count_families_using_all(sizes)` | The arrangements that use every color of every family. `[3]` splits the positions into exactly three unnamed kinds. |
| `big_count`, `big_count_with`, `big_count_families`, `big_count_families_with`, `big_count_using_all`, `big_count_families_using_all` | The same, as a `big.Nat` of any size. |
| `positions` | The structure's size. |
| `terms()`, `denominator()` | Its polynomial, written out. You can also print a cycle index, or compare two with `==`. |

With families, two arrangements are the same if a symmetry and a renaming together turn one into the
other (de Bruijn's method). A renaming keeps each color in its family, and applies to the whole
structure at once. So `plus` still adds these counts, but `beside` doesn't multiply them: a ring of
3 counts 2 for the sizes `[2]`, and two side by side count 8.

Where every color has to be used, it's the arrangement as a whole that uses them. Parts side by side
and nested copies needn't each have them all: a ring of 3 counts 0 in four colors, and two side by
side count 184. In a sum, an arrangement is of one alternative, and has to use them all itself.

A count that isn't a big one fails with `CountOverflow` if the answer doesn't fit in an Int.
`beside` and `of` fail with `TooManyPositions` past 2^56 positions. A negative size, number of
colors or amount is a mistake in the caller, and panics.

## How large
The package limits neither time nor memory, so limit sizes that come from outside. The times are for
one core, building included, and the amounts are as near equal as they can be, which is the slowest.

A join takes about a microsecond, however large its sides are and however often they're used, so the
binary trees with 400 leaves are built from the smaller ones in 0.1 s. Shapes take no time either,
apart from checking supplied symmetries (1 s for 362,880), and a ring whose size has a huge prime
factor. Each question goes through the distinct parts anew. Nesting to the left, as `x = x.of(y)`
does, can run out of stack and panic: at about 25,000 levels for given amounts, and at over 100,000
for the other counts.

Counting in a number of colors costs only what the digits of the parts' counts do, and takes no time
for any structure below. Two or three amounts cost more as they grow:

| Structure | Two amounts | Three amounts |
|-|-|-|
| 10 teams of 10, 20 teams of 11, or `unordered(100)` | No time | No time |
| `ring(60).of(flippable_ring(6))` | No time | No time |
| The sum of the rings of 1 to 2,000 | No time | No time |
| `unordered(60).of(flippable_ring(6))` | No time | 0.1 s |
| `flippable_ring(1_000_000)` | 1 s | 1 s |
| `ring(360).of(flippable_ring(6))` | No time | 2 s and 80 MB |
| 300 teams, each of one or two, for 450 people | No time | 0.2 s |
| 30 teams of 30 | No time | 6 s |
| `unordered(360).of(flippable_ring(6))` | No time | 30 s and 260 MB |
| 2,500 pairs | 0.3 s | Too large |
| 2,000 teams, each a pair or a triple, for 5,000 people | 0.7 s and 150 MB | Too large |
| 100 teams of 100 | 2 s | Too large |
| 10,000 pairs | 7 s | Too large |

It's much quicker if all of the amounts but one are small. Then a group of any number of teams takes
no time, if a team holds no sum. With a few people in each of two roles, teams of two sizes take 1 s
for 200,000. Teams of three sizes take 0.3 s for 1,000, and that grows with the square of the teams.

These questions are still too large, and may take all of the memory:
- **Two or three amounts, past those sizes.** Three reach several hundred positions, and two reach
  several thousand. A row or a ring of small copies goes further, and a shape by itself much
  further.
- **Two or three large amounts, on copies of a sum of three or more sizes.** They get slow sooner.
  500 teams of two to four take 14 s and 1.5 GB for two amounts of 750. A ring of 20, each a ring of
  1 to 18, takes 6 s for 60 of each of three colors. A ring of 6, each a ring of 1 to 60, was
  stopped after a minute for the same amounts. For those rings, two amounts take under a second.
- **Any amounts, on millions of copies of a sum.** The work may take a step for each copy.
- **Four or more amounts, on a structure whose polynomial is large.** Amounts of 0 aren't among the
  four. The work grows with the terms, and with the ways to choose some of each term's cycles. Small
  amounts don't help: `[999_997, 1, 1, 1]` passed 3 GB on a ring of 1,000 rings of 1,000.
- **Printing, `terms()`, `denominator()` and `==`, on such a structure.** Each call writes the
  polynomial out anew, so keep the result if you need it twice. An unordered group has many terms,
  and nesting can make very many out of few.

| Structure | `terms()` | Four amounts |
|-|-|-|
| `unordered(60)`, 966,467 terms | 2 s and 400 MB | 7 s |
| 8 teams of 8, 468,441 terms | 2 s and 200 MB | 7 s |
| `ring(60).of(flippable_ring(6))`, 137,108 terms | 0.2 s | Stopped after a minute |
| 10 teams of 10 | Stopped after a minute and 3 GB | The same |

`count` refuses an overflow at once, however large the count is. So does `count_with`, for any
number of amounts, if the colorings divided by the symmetries are already too many for an Int. A
ring of 20 rings of 90, with 600 of each of three colors, is refused in no time. An unordered group
of copies that may be empty takes longer, at up to 4 s for 100,000 copies. Looking for such an
overflow adds about 4 microseconds to a small question, and under 0.1 s to a sum of 2,000 shapes. It
can take far longer than the count if the amounts fall in a gap between the sizes that many copies
can have. A row of 10,000, each a row of 2 or 4, takes 3 s to count 0 for 30,001 positions, and a
row of 60,000 takes minutes. Where the quotient fits, `count_with` may take as long as
`big_count_with`, even if it then overflows.

### With families
Where no two colors can trade places, a question costs what it does without families. Otherwise,
these are the times for one family:

| Structure | 10 colors | 40 colors | Two equal amounts | Three amounts |
|-|-|-|-|-|
| 20 teams of 11 | No time | 0.7 s | No time | 0.1 s |
| `ring(60).of(flippable_ring(6))` | No time | 0.3 s | No time | No time |
| `unordered(60).of(flippable_ring(6))` | No time | 2 s | No time | 0.1 s |
| `ring(360).of(flippable_ring(6))` | No time | 0.6 s | No time | 2 s and 80 MB |
| `flippable_ring(999_996)` | 1 s | Too large: 20 take 16 s | 1 s | 1 s |
| 100 teams of 100 | No time | 9 s | 2 s | Too large, as above |

- **By sizes,** the work grows with the ways that a renaming can cycle the colors. A family of 10
  has 42, one of 40 has 37,338, and one of 60 has about a million. That takes 5 s and 400 MB for
  `ring(60)`, and 21 s for `unordered(60)`. Larger families are out of reach, but one with more
  colors than there are positions costs only what one with as many does. A huge unordered group is
  slower too: ten colors take 2 s on 30,000 bracelets of 6, and 18 s on 100,000.
- **By amounts,** the limits are those for named colors, and the time is mostly that of counting
  those. Two unnamed roles of ten, among 1,000 pairs and triples, take no time. Four or more amounts
  need the whole polynomial: 8 teams of 8 take 8 s and 400 MB for four amounts of 16. Only equal
  amounts in one family add any work, and it can double with each different amount that's repeated.
- **An overflow** is refused at once if it's plain from the count in named colors, with up to 16
  from each family, divided by the renamings. For amounts, that's the colorings divided by the
  symmetries and the renamings. Otherwise it takes as long as the big count.

### Using every color
These counts come from the unrestricted ones, by inclusion and exclusion, so they never need the
polynomial. More colors than positions count 0 at once.

| Structure | 10 named colors | 10 colors in families | One family of 40 |
|-|-|-|-|
| 20 teams of 11 | No time | No time | 1 s |
| `ring(60).of(flippable_ring(6))` | No time | No time | 0.3 s |
| `ring(360).of(flippable_ring(6))` | No time | No time | 0.8 s |
| 100 teams of 100 | No time | No time | 11 s |
| `flippable_ring(999_996)` | 0.1 s | 2 s | Too large, as above |

- **Named colors** take one unrestricted count for each color. A ring of 10,000 in 10,000 colors
  takes 3 s. That's so even if the answer is small, so `unordered(n)` in n colors takes 6 s for
  10,000, and minutes for 30,000.
- **Families** have the limits of `count_families`, and each different size at least doubles the
  work. So a family of more than about 60 is out of reach, and **may take all of the memory**,
  unless the count is 0 for lack of positions, plainly overflows or is one of the next two. Those
  two are for a structure that's nested at most 10,000 levels to the left.
- **One family with at most two positions to spare** is counted however large it is, since that's a
  question about small amounts. Ten teams of 10 count 10 for `[98]` in no time, but `[97]` is out of
  reach. For a sum, it's the largest alternative that may have two to spare.
- **One family that has too many splits** is refused without being counted. That's whenever the ways
  to split the positions into that many kinds, divided by the symmetries, are too many for an Int.
  For a sum, that's added up over its alternatives. It's only looked for on up to 1,000 positions,
  with no unordered group of more than 1,000, and adds about 15 microseconds to a small question.
- **Any other overflow** is refused at once if it's plain from the arrangements that have a position
  for each color, counted in up to 16 colors. Otherwise it takes as long as the big count. Looking
  for it may have to count a family's renamings, which is slow for a family of millions that has
  fewer than 16 positions for each color.
- **Alternatives with too few positions** are still counted on the way, unless it's one family of
  two or more colors with at most two positions to spare. So a structure with so many of those that
  their number doesn't fit in memory is out of reach, even if the answer is small.
  `row(1 << 40).of(row(0).plus(row(0))).plus(ring(3))` is one.

## What's proved, and what's tested
The proofs start from each shape's polynomial, and show that counts are worked out rightly from
there. That those polynomials are the right ones, so that a count is what listing would find, is
only tested. So is the value of any count in which colors trade places.

These are proved for every structure, and every call that returns:
- **Supplied symmetries** are accepted exactly when there's at least one, they're permutations of
  one size, and they're closed under composition. One that's named as missing is the composition of
  two that were supplied, and wasn't supplied itself. One that's blamed for its size, or for not
  being a permutation, really has that fault.
- **Positions.** A shape has as many as you asked for, and supplied symmetries have as many as each
  one lists. `plus` gives the larger of the two, `beside` their sum and `of` their product. Those
  two fail exactly when that's over 2^56.
- **Joining.** For any number of named colors, `plus` adds the unrestricted counts and `beside`
  multiplies them. `of` gives the outer structure's count, with each inner arrangement as a color.
  Where joins are more than ten deep, this proof supposes that no two different parts have the same
  SHA-256, since that's how a part is known again. Nobody has ever found two inputs that do.
- **`count`** gives what `big_count` does, and fails exactly when that doesn't fit in an Int.
- **`count_with`** fails without starting the count if the colorings divided by the symmetries are
  too many for an Int. For a sum, that's added up over the alternatives that the amounts fill.
- **`count_families_using_all`** fails without starting the count if there's one family, and the
  ways to split the positions divided by the symmetries are too many for an Int. That's for up to
  1,000 positions, with no unordered group of more, and up to 10,000 levels of nesting.
- **The other ordinary counts** give what their big counts do, or fail. `count_families` fails
  exactly when the answer doesn't fit, except perhaps for a family of more than 16 colors on more
  than 16 positions.
- **Families of one color** give the same big count as named colors, when you ask by sizes. That's
  so whether or not they all have to be used.
- **Using every named color** gives what inclusion and exclusion does from the unrestricted counts.
  With more colors than positions, all four questions that use every color give 0, and don't fail.
- **No polynomial is written out** by `unordered`, `plus`, `beside`, `of`, `count` or `big_count`.

The next ones are proved only if the structure's polynomial could be written out, given all the time
and memory that it needs. That takes fewer than 2^32 terms, in the whole and in each part. So they
cover 10 teams of 10 and a ring of 60 bracelets, but **not 20 teams of 11**, or anything that holds
`unordered(128)` or larger. There they're only tested.
- **Counts in named colors are the polynomial's,** ordinary or big, however they're worked out. That
  means its value for a number of colors, and the same with only the colorings that have the given
  amounts, or that use every color.
- **Divisions add up.** The counts for all the ways of dividing the positions among named colors add
  up to the unrestricted count, and amounts with any other total count 0. If a structure holds a sum
  of different sizes, that takes in the ways of dividing each smaller number of positions too.
- **Using every named color** never counts more than the unrestricted count.
- **Families of one color** give the same big count as named colors, when you ask by amounts.
- **`count_with` and `count_families_with`** fail exactly when the answer doesn't fit in an Int. So
  does `count_using_all`, for up to 16 colors on a structure that counts at most 2^63 in one color.

Four things are checked on every call, and would panic. A count is a whole number, so it's never
rounded. A count in named colors that's worked out part by part has left out no amounts that it
needed. Inclusion and exclusion doesn't end below 0. And two parts that have the same SHA-256 have
the same numbers of positions, and are the same if their joins are at most ten deep.

These are only tested:
- That a count is what listing the arrangements would find. Small structures are compared with
  listing every symmetry and coloring, for every list of amounts and for using every color. They
  include sums and supplied symmetries on either side of `of`, and nesting three deep. Large ones
  are compared with known values, and random ones with a slow model.
- Every count in which colors trade places, whether or not they all have to be used. Small
  structures are compared with listing every coloring, symmetry and renaming, in up to six colors.
  On larger ones, the counts for all the divisions are added up and compared with the count by
  sizes, and those that leave no color out with the count that uses them all. The parts are compared
  with the polynomial, groups of dozens of copies with a slow model, and some counts with known
  values.
- That each shape and each set of supplied symmetries has the right polynomial. So even a plain
  ring's count rests on tests. So do the lengths of the cycles that `plus`, `beside` and `of` give,
  which counts for given amounts depend on.
- That a count that's refused really is too large, wherever that isn't proved above. That takes in
  every refusal by `count_families_using_all`.
- `==`, `terms()` and printing, and that a polynomial is in lowest terms.
- That a call with valid arguments returns, and doesn't panic, if there's enough time and memory.
  Random structures of nearly 2^56 positions are among those tried.
- How long anything takes, even a refusal, and that the quicker way to count is the one that's
  chosen.

`sh slow/proved_as_dependency.sh` proves the claims again in a user's project. It takes over a
minute, so `stet test --scripts` doesn't run it.
