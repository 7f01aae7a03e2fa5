# Reviews

## 2027-01-09, after "Use every color"
I found no wrong count, wrong refusal or panic. I found two questions that take minutes where
seconds would do.

### What I tried
All of it went through a separate program that imports the package.
- About 316,000 questions about families on small random structures, against an independent listing
  of the arrangements. They took in sums, empty parts, supplied symmetries and using every color.
- About 55,000 questions on larger ones, against independent formulas: up to 3,000 positions for
  numbers of colors and sizes, and 150 for amounts.
- About 333,000 ordinary counts against their big ones, for families and for using every color. Many
  had more than 16 colors or many small alternatives, and 28,000 were between 2^50 and 2^76.
- Counts at 2^63 - 1 and 2^63, the largest sizes and amounts, no colors, malformed symmetries,
  chains of 100,000 parts and trees 50 deep.
- Times, changing one argument at a time. Twenty teams of 11 and a ring of 60 bracelets take no time
  in ten colors, all used, for each mix of families that I tried.

### Bugs
1. **Two amounts take minutes on an unordered group of many small teams.**
   - Input: `unordered(2500).of(unordered(2)).count_with([2500, 2500])`. That's 5,000 people in
     pairs, half of them seniors.
   - Right answer: 1251, within seconds. There are 0 to 1,250 pairs of two seniors, and that settles
     the rest. README.md says that two amounts reach several thousand positions, and 100 teams of
     100 are twice as many and took 9 s here.
   - What it did: gave 1251 after 131 s. With other runs beside them, 1,000 pairs took 10 s, 1,500
     took 37 s and 2,000 took 86 s.
   - A tiny amount doesn't help. `unordered(10_000).of(unordered(3)).count_with([29_996, 4])` is 4,
     and took 12 s. With 30,000 teams it's still 4, and took 165 s.
2. **`count_with` takes minutes to give a 0 that `big_count_with` gives in a second.**
   - Input: `row(60_000).of(row(2).plus(row(4))).count_with([90_000, 90_001])`.
   - Right answer: 0, since every alternative has an even number of positions, and in about the time
     of the big count. That takes 0.9 s. README.md says that looking for an overflow adds little,
     and that `count_with` "may take as long as `big_count_with`".
   - What it did: gave 0 after 115 s. For `row(10_000)` and `[15_000, 15_001]` it took 4 s, against
     0.1 s for the big count. It's less likely to be met than the first, as it takes a long row.

### Known limits that could hurt, for the owner to decide
README.md names each of these, so I haven't counted them as bugs.
- **A large family that has to be all used can exhaust memory, even in an ordinary count.**
  `unordered(20).of(unordered(11)).count_families_using_all([100])` is far too large for an Int, and
  `count_families([220])` on the same structure is refused at once. This one wasn't refused, and was
  killed after 41 s, apparently for lack of memory, with 23 GB shared among four runs. Ten teams of
  10 count 1 for `[100]`, and that was killed after 58 s. `row(100)` for `[80]` is a 54-digit
  overflow, which I stopped after a minute. A caller can't catch this, or easily tell which
  overflows are "plain".
- **Four amounts need the polynomial, even where the answer is tiny.**
  `unordered(100).count_with([25, 25, 25, 25])` is 1, and I stopped it after 30 s.
- **Alternatives with too few positions slow down using every color.** The sum of the rings of 1 to
  2,000 in 2,000 colors is just the last ring's count, and I stopped `big_count_using_all` after
  20 s. README.md's example with empty alternatives counts 2 in two colors, and I stopped that after
  30 s.
- **The proofs about given amounts don't reach 20 teams of 11.** They need a polynomial of fewer
  than 2^32 terms, and by sampling that one has over 10^12. Its counts for amounts are only tested.

## 2027-01-09, a second look
I found no wrong count or polynomial. I found three more things that take minutes where seconds
would do, and a panic near the largest size.

### What I tried
All of it went through a separate program that imports the package, with up to four runs at once.
- Printing, `terms()`, `denominator()` and `==`: 90,000 questions on random structures of up to 90
  positions, against independent polynomials.
- Supplied symmetries: known counts of graphs and Boolean functions, groups of up to 131,072, many
  repeats, and 3,000 small sets, closed or not, against trying every pair.
- Times: 500 random nests and products of 216 to 360 positions, of which none took over 4 s. Also
  amounts in a family against the same named amounts, on about 600 structures, mostly copies of a
  sum. Also many families, many equal amounts, and structures built from earlier ones.
- 2,500 questions on structures of 2^33 to 2^56 positions, looking only for panics, and nests
  100,000 deep.

### Bugs
1. **Two colors that may trade places take minutes, where named ones take a second or less.**
   - Input: `unordered(1000).of(unordered(2).plus(unordered(3)))`, asked for
     `count_families_with([[10, 10], [2480]])`. That's 2,500 people in 1,000 pairs and triples, with
     ten in each of two unnamed roles.
   - Right answer: 97814, by a separate count of the teams that have a role in them, and within
     seconds. README.md says that by amounts "the time is mostly that of counting" named colors, and
     `count_with([10, 10, 2480])` takes 1 s.
   - What it did: gave 97814 after 202 s, in 480 MB.
   - Tiny amounts don't help. With 2,000 teams, `[[1, 1], [4998]]` is 5 and took 247 s, while
     `[[1], [1], [4998]]` is 6 and took 0.2 s. It shows at a few hundred positions too:
     `unordered(300).of(unordered(1).plus(unordered(2)))` took 40 s for `[[150, 150, 150]]`, and 4 s
     for the named amounts.
2. **Building a structure from earlier ones takes minutes and gigabytes.**
   - Input: the binary trees with 400 leaves. `trees[1]` is `row(1)`, and `trees[n]` is the sum, by
     `plus`, of `trees[k].beside(trees[n - k])` for k from 1 to n - 1. That's about 160,000 joins.
   - Right answer: built within seconds. README.md says "Building a structure takes no time", and a
     chain of 100,000 joins takes under a second.
   - What it did: took 345 s and 2.2 GB to build, having reached 200 leaves after 12 s and 300 after
     79 s. `big_count(1)` then gave the right Catalan number in 0.2 s.
3. **One family of ten colors takes minutes on a very large unordered group.**
   - Input: `unordered(300_000).of(flippable_ring(6)).big_count_families([10])`.
   - Right answer: a count within seconds. `big_count(10)` takes 0.1 s. README.md says that by sizes
     the work grows with the ways to cycle the colors, which are 42 here, and gives 1 s for a
     bracelet of a million.
   - What it did: gave a count, which I didn't check, after 151 s. 100,000 bracelets took 30 s, and
     10,000 took 1 s. It's less likely to be met than the first two.
4. **Counting by amounts panics on a nest that has nearly the most positions allowed.** Only someone
   who tries the limit is likely to meet this.
   - Input: `ring(1 << 28).of(ring(1 << 28)).count_with([(1 << 56) - 1, 1])`.
   - Right answer: 1, since a symmetry takes the odd position to any other. README.md allows 2^56
     positions, and NOTES.md says "if it fits I get it". With either ring one smaller, and amounts
     to match, it gives 1 at once.
   - What it did: panicked, with "Where at src/powers.stet:156 (not a valid Size)". So did
     `big_count_with` and `count_families_with`.
   - It starts below the limit. `ring(8).of(unordered(8_006_399_337_547_549))` has 8/9 of 2^56
     positions, and panics when asked for all but one in one color. With teams one smaller, it
     gives 1.

### Known limits that could hurt, for the owner to decide
- **Using every color gets slow far sooner than README.md suggests.** It says that `unordered(n)` in
  n colors is out of reach "for n in the millions". `unordered(30_000).count_using_all(30_000)` is
  1, and took 216 s. For 20,000 it took 81 s, and for 10,000 it took 14 s.
- **Four amounts can exhaust memory when three of them are 1.** On `ring(1000).of(ring(1000))`,
  `count_with([999_997, 3])` takes no time. I stopped `count_with([999_997, 1, 1, 1])` when it
  passed 3 GB, after 12 s.
- **Very deep nesting runs out of stack,** and README.md names no limit on depth. I doubt that a
  real structure is this deep. Starting from `maybe = row(1).plus(row(0))`, repeat
  `x = x.of(maybe)`. At 20,000 levels `count_with([1])` is 1, and at 30,000 it panics with "The
  recursion is too deep".
