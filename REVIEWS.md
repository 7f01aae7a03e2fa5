# Reviews

## 2027-01-09, after "Use every color"
I found no wrong count, wrong refusal or panic. I found two questions that take minutes where
seconds would do.

### What I tried
All of it went through a separate program that imports the package.
- About 316,000 questions about families on small random structures, against an independent listing
  of the arrangements. They took in sums, empty parts, supplied symmetries and using every color.
- About 55,000 questions on larger ones, against independent formulas: up to 3,000 positions for
  numbers of colors and sizes, and 150 for amounts.
- About 333,000 ordinary counts against their big ones, for families and for using every color. Many
  had more than 16 colors or many small alternatives, and 28,000 were between 2^50 and 2^76.
- Counts at 2^63 - 1 and 2^63, the largest sizes and amounts, no colors, malformed symmetries,
  chains of 100,000 parts and trees 50 deep.
- Times, changing one argument at a time. Twenty teams of 11 and a ring of 60 bracelets take no time
  in ten colors, all used, for each mix of families that I tried.

### Bugs
1. **Two amounts take minutes on an unordered group of many small teams.**
   - Input: `unordered(2500).of(unordered(2)).count_with([2500, 2500])`. That's 5,000 people in
     pairs, half of them seniors.
   - Right answer: 1251, within seconds. There are 0 to 1,250 pairs of two seniors, and that settles
     the rest. README.md says that two amounts reach several thousand positions, and 100 teams of
     100 are twice as many and took 9 s here.
   - What it did: gave 1251 after 131 s. With other runs beside them, 1,000 pairs took 10 s, 1,500
     took 37 s and 2,000 took 86 s.
   - A tiny amount doesn't help. `unordered(10_000).of(unordered(3)).count_with([29_996, 4])` is 4,
     and took 12 s. With 30,000 teams it's still 4, and took 165 s.
2. **`count_with` takes minutes to give a 0 that `big_count_with` gives in a second.**
   - Input: `row(60_000).of(row(2).plus(row(4))).count_with([90_000, 90_001])`.
   - Right answer: 0, since every alternative has an even number of positions, and in about the time
     of the big count. That takes 0.9 s. README.md says that looking for an overflow adds little,
     and that `count_with` "may take as long as `big_count_with`".
   - What it did: gave 0 after 115 s. For `row(10_000)` and `[15_000, 15_001]` it took 4 s, against
     0.1 s for the big count. It's less likely to be met than the first, as it takes a long row.

### Known limits that could hurt, for the owner to decide
README.md names each of these, so I haven't counted them as bugs.
- **A large family that has to be all used can exhaust memory, even in an ordinary count.**
  `unordered(20).of(unordered(11)).count_families_using_all([100])` is far too large for an Int, and
  `count_families([220])` on the same structure is refused at once. This one wasn't refused, and was
  killed after 41 s, apparently for lack of memory, with 23 GB shared among four runs. Ten teams of
  10 count 1 for `[100]`, and that was killed after 58 s. `row(100)` for `[80]` is a 54-digit
  overflow, which I stopped after a minute. A caller can't catch this, or easily tell which
  overflows are "plain".
- **Four amounts need the polynomial, even where the answer is tiny.**
  `unordered(100).count_with([25, 25, 25, 25])` is 1, and I stopped it after 30 s.
- **Alternatives with too few positions slow down using every color.** The sum of the rings of 1 to
  2,000 in 2,000 colors is just the last ring's count, and I stopped `big_count_using_all` after
  20 s. README.md's example with empty alternatives counts 2 in two colors, and I stopped that after
  30 s.
- **The proofs about given amounts don't reach 20 teams of 11.** They need a polynomial of fewer
  than 2^32 terms, and by sampling that one has over 10^12. Its counts for amounts are only tested.
