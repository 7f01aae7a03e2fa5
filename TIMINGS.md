# Timings and limits
README.md says in brief which questions are within reach. This page has the measurements behind
that, and the exceptions.

The package limits neither time nor memory, so limit sizes that come from outside. The times are for
one core, building included, and the amounts are as near equal as they can be, which is the slowest.

## Building
A join takes about a microsecond, however large its sides are and however often they're used, so the
binary trees with 400 leaves are built from the smaller ones in 0.1 s. Shapes take no time either,
apart from checking supplied symmetries (1 s for 362,880), and a ring whose size has a huge prime
factor. Each question goes through the distinct parts anew. Nesting to the left, as `x = x.of(y)`
does, can run out of stack and panic: at about 25,000 levels for given amounts, and at over 100,000
for the other counts. A chain of a million joins takes about 900 MB to build and count.

## Named colors
Counting in a number of colors costs only what the digits of the parts' counts do, and takes no time
for any structure below. Two or three amounts cost more as they grow:

| Structure | Two amounts | Three amounts |
|-|-|-|
| 10 teams of 10, 20 teams of 11, or `unordered(100)` | No time | No time |
| `ring(60).of(flippable_ring(6))` | No time | No time |
| The sum of the rings of 1 to 2,000 | No time | No time |
| `unordered(60).of(flippable_ring(6))` | No time | 0.1 s |
| `flippable_ring(1_000_000)` | 1 s | 1 s |
| `ring(360).of(flippable_ring(6))` | No time | 2 s and 80 MB |
| 300 teams, each of one or two, for 450 people | No time | 0.2 s |
| 30 teams of 30 | No time | 6 s |
| `unordered(360).of(flippable_ring(6))` | No time | 30 s and 260 MB |
| `ring(3).of(ring(300))` | No time | 23 s, for the big count |
| 2,500 pairs | 0.3 s | Too large |
| 2,000 teams, each a pair or a triple, for 5,000 people | 0.7 s and 150 MB | Too large |
| 100 teams of 100 | 2 s | Too large |
| 10,000 pairs | 7 s | Too large |

It's much quicker if all of the amounts but one are small. Then a group of any number of teams takes
no time, if a team holds no sum. With a few people in each of two roles, teams of two sizes take 1 s
for 200,000. Teams of three sizes take 0.3 s for 1,000, and that grows with the square of the teams.

These questions are still too large, and may take all of the memory:
- **Two or three amounts, past those sizes.** Three reach several hundred positions, and two reach
  several thousand. A row or a ring of small copies goes further, and a shape by itself much
  further.
- **Two or three large amounts, on copies of a sum of three or more sizes.** They get slow sooner.
  500 teams of two to four take 14 s and 1.5 GB for two amounts of 750. A ring of 20, each a ring of
  1 to 18, takes 6 s for 60 of each of three colors. A ring of 6, each a ring of 1 to 60, was
  stopped after a minute for the same amounts. For those rings, two amounts take under a second.
- **Any amounts, on millions of copies of a sum.** The work may take a step for each copy.
- **Four or more amounts, on a structure whose polynomial is large.** Amounts of 0 aren't among the
  four. The work grows with the terms, and with the ways to choose some of each term's cycles. Small
  amounts don't help: `[999_997, 1, 1, 1]` passed 3 GB on a ring of 1,000 rings of 1,000.
- **Printing, `terms()`, `denominator()` and `==`, on such a structure.** Each call writes the
  polynomial out anew, so keep the result if you need it twice. An unordered group has many terms,
  and nesting can make very many out of few.

| Structure | `terms()` | Four amounts |
|-|-|-|
| `unordered(60)`, 966,467 terms | 2 s and 400 MB | 7 s |
| 8 teams of 8, 468,441 terms | 2 s and 200 MB | 7 s |
| `ring(60).of(flippable_ring(6))`, 137,108 terms | 0.2 s | Stopped after a minute |
| 10 teams of 10 | Stopped after a minute and 3 GB | The same |

`count` refuses an overflow at once, however large the count is. So does `count_with`, for any
number of amounts, if the colorings divided by the symmetries are already too many for an Int. A
ring of 20 rings of 90, with 600 of each of three colors, is refused in no time. An unordered group
of copies that may be empty takes longer, at up to 4 s for 100,000 copies. Looking for such an
overflow adds about 4 microseconds to a small question, and under 0.1 s to a sum of 2,000 shapes. It
can take far longer than the count if the amounts fall in a gap between the sizes that many copies
can have. A row of 10,000, each a row of 2 or 4, takes 3 s to count 0 for 30,001 positions, and a
row of 60,000 takes minutes. Where the quotient fits, `count_with` may take as long as
`big_count_with`, even if it then overflows.

## With families
Where no two colors can trade places, a question costs what it does without families. Otherwise,
these are the times for one family:

| Structure | 10 colors | 40 colors | Two equal amounts | Three amounts |
|-|-|-|-|-|
| 20 teams of 11 | No time | 0.7 s | No time | 0.1 s |
| `ring(60).of(flippable_ring(6))` | No time | 0.3 s | No time | No time |
| `unordered(60).of(flippable_ring(6))` | No time | 2 s | No time | 0.1 s |
| `ring(360).of(flippable_ring(6))` | No time | 0.6 s | No time | 2 s and 80 MB |
| `flippable_ring(999_996)` | 1 s | Too large: 20 take 16 s | 1 s | 1 s |
| 100 teams of 100 | No time | 9 s | 2 s | Too large, as above |

- **By sizes,** the work grows with the ways that a renaming can cycle the colors. A family of 10
  has 42, one of 40 has 37,338, and one of 60 has about a million. That takes 5 s and 400 MB for
  `ring(60)`, and 21 s for `unordered(60)`. Larger families are out of reach, but one with more
  colors than there are positions costs only what one with as many does. A huge unordered group is
  slower too: ten colors take 2 s on 30,000 bracelets of 6, and 18 s on 100,000.
- **By amounts,** the limits are those for named colors, and the time is mostly that of counting
  those. Two unnamed roles of ten, among 1,000 pairs and triples, take no time. Four or more amounts
  need the whole polynomial: 8 teams of 8 take 8 s and 400 MB for four amounts of 16. Only equal
  amounts in one family add any work, and it can double with each different amount that's repeated.
- **An overflow** is refused at once if it's plain from the count in named colors, with up to 16
  from each family, divided by the renamings. For amounts, that's the colorings divided by the
  symmetries and the renamings. Otherwise it takes as long as the big count.

## Using every color
These counts come from the unrestricted ones, by inclusion and exclusion, so they never need the
polynomial. More colors than positions count 0 at once.

| Structure | 10 named colors | 10 colors in families | One family of 40 |
|-|-|-|-|
| 20 teams of 11 | No time | No time | 1 s |
| `ring(60).of(flippable_ring(6))` | No time | No time | 0.3 s |
| `ring(360).of(flippable_ring(6))` | No time | No time | 0.8 s |
| 100 teams of 100 | No time | No time | 11 s |
| `flippable_ring(999_996)` | 0.1 s | 2 s | Too large, as above |

- **Named colors** take one unrestricted count for each color. A ring of 10,000 in 10,000 colors
  takes 3 s. That's so even if the answer is small, so `unordered(n)` in n colors takes 6 s for
  10,000, and minutes for 30,000.
- **Families** have the limits of `count_families`, and each different size at least doubles the
  work. So a family of more than about 60 is out of reach, and **may take all of the memory**,
  unless the count is 0 for lack of positions, plainly overflows or is one of the next two. Those
  two are for a structure that's nested at most 10,000 levels to the left.
- **One family with at most two positions to spare** is counted however large it is, since that's a
  question about small amounts. Ten teams of 10 count 10 for `[98]` in no time, but `[97]` is out of
  reach. For a sum, it's the largest alternative that may have two to spare.
- **One family that has too many splits** is refused without being counted. That's whenever the ways
  to split the positions into that many kinds, divided by the symmetries, are too many for an Int.
  For a sum, that's added up over its alternatives. It's only looked for on up to 1,000 positions,
  with no unordered group of more than 1,000, and adds about 15 microseconds to a small question.
- **Any other overflow** is refused at once if it's plain from the arrangements that have a position
  for each color, counted in up to 16 colors. Otherwise it takes as long as the big count. Looking
  for it may have to count a family's renamings, which is slow for a family of millions that has
  fewer than 16 positions for each color.
- **Alternatives with too few positions** are still counted on the way, unless it's one family of
  two or more colors with at most two positions to spare. So a structure with so many of those that
  their number doesn't fit in memory is out of reach, even if the answer is small.
  `row(1 << 40).of(row(0).plus(row(0))).plus(ring(3))` is one.
