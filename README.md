# symmetry
How many different bracelets, test layouts or teams of teams are there, once rotations and
reorderings are ignored? This Stet package counts them exactly, without listing any.

You describe a structure from rows, rings and unordered groups, placed side by side or inside one
another. Then you ask how many distinct ways there are to color its positions. The answer comes from
the structure's *cycle index*, a polynomial that records how each symmetry cycles the positions
(Pólya's method).

## An example
These commands make a project that uses the package. DIR stands for this folder's full path.

```sh
stet new counting tool empty
cd counting
stet add DIR local/symmetry
```

Put this program in src/main.stet, and run it with `stet run src/main.stet`. The comments show what
it prints.

```stet
import local/symmetry { flippable_ring, from_symmetries, ring, row, unordered }

fn main() {
  bracelet = flippable_ring(6)
  Console.print("{bracelet}")  // (a1^6 + 3 a1^2 a2^2 + 4 a2^3 + 2 a3^2 + 2 a6) / 12
  Console.print("{bracelet.count(3)}")  // 92 in three colors
  Console.print("{bracelet.count_with([2, 2, 2])}")  // 11 with two beads of each
  Console.print("{bracelet.count_families([3])}")  // 22 if the three colors may trade places
  Console.print("{bracelet.count_families_with([[2, 2], [2]])}")  // 8 if only the first two may
  Console.print("{bracelet.count_using_all(3)}")  // 56 of the 92 use all three colors
  Console.print("{bracelet.count_families_using_all([3])}")  // 14 of the 22 do

  league = unordered(3).of(unordered(4))  // Three teams of four
  Console.print("{league.count_with([6, 6])}")  // 5 from six seniors and six juniors

  bench = ring(4).of(row(2)).beside(unordered(2))  // A turntable of racks, and two spares
  Console.print("{bench.count_with([7, 3])}")  // 24

  // Each symmetry lists where the positions 0, 1 and 2 move to.
  triangle = from_symmetries([[0, 1, 2], [1, 2, 0]]) catch :not_closed(missing) {
    Console.print("{missing.symmetry} is missing")  // [2, 0, 1] is missing
    return
  }

  Console.print("{triangle.count(2)}")
}
```

For a longer example, run `stet run demo/main.stet` in this folder.

## Structures and questions
| Structure | What counts as the same |
|-|-|
| `row(n)` | Nothing. The order is fixed, so a row can't be reversed. For one that can, supply its symmetries. |
| `ring(n)` | Rotations. |
| `flippable_ring(n)` | Rotations and reflections. |
| `unordered(n)` | Any reordering. |
| `from_symmetries(lists)` | The permutations that you supply. It fails with `InvalidSymmetries` if there are none, one is malformed, or they aren't closed under composition. |
| `a.beside(b)` | Multiplies: `a` and `b` side by side, each with its own symmetries. |
| `a.of(b)` | Nests: a copy of `b` at each position of `a`. A copy moves as a whole, so flipping a ring of rows doesn't reverse the rows. |
| `a.plus(b)` | Adds: an arrangement of `a`, or else one of `b`. These are the *alternatives* of the sum, and they may have different sizes. |

| Question | Answer |
|-|-|
| `count(colors)` | The arrangements in that many colors, which needn't all be used. |
| `count_with(amounts)` | The arrangements that use color `i` exactly `amounts[i]` times. It's 0 if the amounts don't add up to the positions. In a sum, it counts the alternatives of the size that they add up to. |
| `count_families(sizes)` | The arrangements when the colors come in families of these sizes, and needn't all be used. `[2, 1]` is two colors that may trade places, and a third that stays itself. |
| `count_families_with(families)` | The same, with a list of amounts for each family. `[[4, 2]]` uses one color four times and the other twice, whichever is which. |
| `count_using_all(colors)` | The arrangements that use each of that many colors at least once. It's 0 if there are more colors than positions, however many. |
| `count_families_using_all(sizes)` | The arrangements that use every color of every family. `[3]` splits the positions into exactly three unnamed kinds. It too is 0 if there are more colors than positions. |
| `big_count`, `big_count_with`, `big_count_families`, `big_count_families_with`, `big_count_using_all`, `big_count_families_using_all` | The same, as a `big.Nat` of any size. |
| `positions` | The structure's size. For a sum, it's that of the largest alternative. |
| `terms()`, `denominator()` | Its polynomial, written out. You can also print a cycle index, or compare two with `==`. |

Colors are *named*, and never trade places, except in the questions that take families. With
families, two arrangements are the same if a symmetry and a renaming together turn one into the
other (de Bruijn's method). A renaming keeps each color in its family, and applies to the whole
structure at once. So `plus` still adds these counts, but `beside` doesn't multiply them: a ring of
3 counts 2 for the sizes `[2]`, and two side by side count 8.

Where every color has to be used, it's the arrangement as a whole that uses them. Parts side by side
and nested copies needn't each have them all: a ring of 3 counts 0 in four colors, and two side by
side count 184. In a sum, an arrangement is of one alternative, and has to use them all itself.

A count that isn't a big one fails with `CountOverflow` if the answer doesn't fit in an Int.
`beside` and `of` fail with `TooManyPositions` past 2^56 positions. A negative size, number of
colors or amount is a mistake in the caller, and panics.

## What's within reach
The package limits neither time nor memory, and a question that's out of reach **may take all of the
memory**. So limit any sizes that come from outside. [TIMINGS.md](TIMINGS.md) has the measurements,
and the rarer exceptions.

| Question | It takes seconds at most for | It's slow or out of reach for |
|-|-|-|
| A number of named colors | Almost any structure | A big count with a huge number of digits |
| Two amounts | Several thousand positions | Large amounts on copies of three or more sizes |
| Three amounts | Several hundred positions | The same, or a few very large copies. A ring of 3 rings of 300 takes 23 seconds for the big count of `[300, 300, 300]` |
| Amounts that are all small but one | Tens of thousands of teams of one or two sizes | Millions of copies of a sum |
| Four or more amounts, printing, `terms()`, `denominator()` and `==` | A polynomial of up to a million terms, such as that of 8 teams of 8 | 10 teams of 10. Four amounts are also too slow on a ring of 60 bracelets |
| Families, by their sizes | Ten colors in all on thousands of positions, or one family of 40 on a few hundred | A family of more than about 60, unless there are fewer positions than that. Ten colors are slow on an unordered group of 100,000 |
| Using every named color | Up to about 10,000 colors | 30,000 colors, even if the answer is small |
| Using every color of every family | Ten colors in all, as above, or one family on several hundred positions with at most two to spare | Any other family of more than about 60 |

- **Building** never needs the polynomial. A join costs the same however large its sides are, even
  if you keep them and use them again. A chain of a million joins takes about 900 MB to build and
  count.
- **Only four or more amounts,** printing, `terms()`, `denominator()` and `==` need the whole
  polynomial.
- **Colors that trade places** cost about what named ones do, for two or three amounts. So does any
  question with families in which no two colors can trade places. A family with more colors than
  there are positions costs what one with as many does, unless every color has to be used.
- **Deep nesting** to the left, as `x = x.of(y)` makes, can run out of stack and panic. That takes
  about 25,000 levels for given amounts, and over 100,000 for the other counts. Past 10,000 levels,
  any large family that has to be all used may be out of reach.
- **An overflow** is always refused at once by `count`. The other ordinary counts refuse at once if
  a quick estimate shows it, and otherwise take as long as their big counts.

## What's proved, and what's tested
The proofs start from each shape's polynomial, and show that counts are worked out rightly from
there. That those polynomials are the right ones, so that a count is what listing would find, is
only tested. So is the value of any count in which colors trade places.

These are proved for every structure, and every call that returns:
- **Supplied symmetries** are accepted exactly when there's at least one, they're permutations of
  one size, and they're closed under composition. One that's named as missing is the composition of
  two that were supplied, and wasn't supplied itself. One that's blamed for its size, or for not
  being a permutation, really has that fault.
- **Positions.** A shape has as many as you asked for, and supplied symmetries have as many as each
  one lists. `plus` gives the larger of the two, `beside` their sum and `of` their product. Those
  two fail exactly when that's over 2^56.
- **Joining.** For any number of named colors, `plus` adds the unrestricted counts and `beside`
  multiplies them. `of` gives the outer structure's count, with each inner arrangement as a color.
  Where joins are more than ten deep, this proof supposes that no two different parts have the same
  SHA-256, since that's how a part is known again. Nobody has ever found two inputs that do.
- **`count`** gives what `big_count` does, and fails exactly when that doesn't fit in an Int.
- **`count_with`** fails without starting the count if the colorings divided by the symmetries are
  too many for an Int. For a sum, that's added up over the alternatives that the amounts fill.
- **`count_families_using_all`** fails without starting the count if there's one family, and the
  ways to split the positions divided by the symmetries are too many for an Int. That's for up to
  1,000 positions, with no unordered group of more, and up to 10,000 levels of nesting.
- **The other ordinary counts** give what their big counts do, or fail. `count_families` fails
  exactly when the answer doesn't fit, except perhaps for a family of more than 16 colors on more
  than 16 positions.
- **Families of one color** give the same big count as named colors, when you ask by sizes. That's
  so whether or not they all have to be used.
- **Using every named color** gives what inclusion and exclusion does from the unrestricted counts.
  With more colors than positions, all four questions that use every color give 0, and don't fail.
- **No polynomial is written out** by `unordered`, `plus`, `beside`, `of`, `count` or `big_count`.

The next ones are proved only if the structure's polynomial could be written out, given all the time
and memory that it needs. That takes fewer than 2^32 terms, in the whole and in each part. So they
cover 10 teams of 10 and a ring of 60 bracelets, but **not 20 teams of 11**, or anything that holds
`unordered(128)` or larger. There they're only tested.
- **Counts in named colors are the polynomial's,** ordinary or big, however they're worked out. That
  means its value for a number of colors, and the same with only the colorings that have the given
  amounts, or that use every color.
- **Divisions add up.** The counts for all the ways of dividing the positions among named colors add
  up to the unrestricted count, and amounts with any other total count 0. If a structure holds a sum
  of different sizes, that takes in the ways of dividing each smaller number of positions too.
- **Using every named color** never counts more than the unrestricted count.
- **Families of one color** give the same big count as named colors, when you ask by amounts.
- **`count_with` and `count_families_with`** fail exactly when the answer doesn't fit in an Int. So
  does `count_using_all`, for up to 16 colors on a structure that counts at most 2^63 in one color.

Four things are checked on every call, and would panic. A count is a whole number, so it's never
rounded. A count in named colors that's worked out part by part has left out no amounts that it
needed. Inclusion and exclusion doesn't end below 0. And two parts that have the same SHA-256 have
the same numbers of positions, and are the same if their joins are at most ten deep.

These are only tested:
- That a count is what listing the arrangements would find. Small structures are compared with
  listing every symmetry and coloring, for every list of amounts and for using every color. They
  include sums and supplied symmetries on either side of `of`, and nesting three deep. Large ones
  are compared with known values, and random ones with a slow model.
- Every count in which colors trade places, whether or not they all have to be used. Small
  structures are compared with listing every coloring, symmetry and renaming, in up to six colors.
  On larger ones, the counts for all the divisions are added up and compared with the count by
  sizes, and those that leave no color out with the count that uses them all. The parts are compared
  with the polynomial, groups of dozens of copies with a slow model, and some counts with known
  values.
- That each shape and each set of supplied symmetries has the right polynomial. So even a plain
  ring's count rests on tests. So do the lengths of the cycles that `plus`, `beside` and `of` give,
  which counts for given amounts depend on.
- That a count that's refused really is too large, wherever that isn't proved above. That takes in
  every refusal by `count_families_using_all`.
- `==`, `terms()` and printing, and that a polynomial is in lowest terms.
- That a call with valid arguments returns, and doesn't panic, if there's enough time and memory.
  Random structures of nearly 2^56 positions are among those tried.
- How long anything takes, even a refusal, and that the quicker way to count is the one that's
  chosen.

## Working on the package
[src/README.md](src/README.md) is a map of the code and the tests, and [NOTES.md](NOTES.md) has the
rules that it has to keep. Check a change with `stet prove --thorough`, and then
`stet test --thorough --scripts`.

`sh slow/proved_as_dependency.sh` proves the claims again in a user's project. It takes over a
minute, so `stet test --scripts` doesn't run it.
