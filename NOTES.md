# Notes

## Open questions
- Is it acceptable that a part is known again by its SHA-256? That's what lets a join take constant
  time, since Stet can't compare pointers. Rule 4 then rests on no two parts having the same one,
  where joins are more than ten deep. I've taken it that it is.

## Rules that must always hold
1. A count is what I'd get by listing every arrangement and crossing out those that a symmetry
   turns into one I already have. With families of colors, it's a symmetry and a renaming together.
   If every family has one color, that's the count with named colors. A count that uses every color
   keeps just those of the arrangements in which each color, of each family, appears.
2. A count is never rounded or wrapped. If it's too large I'm told so, and if it fits I get it.
3. The counts for all the ways of dividing the positions among the colors add up to the
   unrestricted count. For a sum, that takes in the size of each alternative. With families, each
   way is taken once whatever the order within a family, and they add up to the count for its sizes.
4. Adding structures adds their counts. With named colors, placing them side by side multiplies
   them, and nesting counts as if each inner arrangement were a color of the outer structure.
5. Symmetries that aren't closed under composition are refused, and I'm shown one that's really
   missing. Symmetries that are closed are accepted.
6. A count is the one that the structure's written-out polynomial gives, however the structure was
   described and however large it is.
7. An ordinary count for given amounts of named colors is refused without being worked out, whenever
   the colorings divided by the symmetries are already too many to fit. For a sum, that quotient is
   added up over the alternatives that the amounts fill. The refusal doesn't wait for the
   polynomial.
8. With one family that's all used, on up to 1,000 positions, an ordinary count is refused without
   being worked out, whenever the ways to split the positions into that many kinds, divided by the
   symmetries, are already too many to fit. For a sum, that's added up over its alternatives. The
   exceptions are an unordered group of more than 1,000 copies that may have no positions, and a
   nest of more than 10,000 levels.
9. No structure that I'm allowed to build makes a count panic because of its number of positions
   alone.

## Other rules
- A row has no symmetry, so it can't be reversed. A reversible one is built from supplied
  symmetries.
- A sum is one structure or the other, and its alternatives may have different sizes.
- Overflow means that the count itself is over 2^63 - 1, whatever it takes to work it out.
- Amounts that fill no alternative count 0, and aren't a mistake.
- A shape with no positions has one arrangement, even with no colors.
- A supplied symmetry that's repeated counts once, and their order doesn't matter.
- The symmetry that moves nothing has to be supplied like any other. It isn't added for you.
- A sum tells its two sides apart even if they're the same shape, so `a.plus(a)` has twice the
  count.
- A sum's `positions` is that of its largest alternative. Given amounts count only the alternatives
  that have as many positions as the amounts add up to.
- Colors trade places only within a family, in the questions that take families. A renaming applies
  to the whole structure at once, and never moves an arrangement to another alternative of a sum.
- A family of 0 adds nothing, and no families means no colors. A family with more colors than there
  are positions counts and costs the same as one with as many, unless every color has to be used.
- The order of the amounts within a family makes no difference. Amounts of 0 and empty families are
  allowed, and a negative size or amount is the caller's mistake.
- With families, overflow is about that count, even where the count with named colors wouldn't fit.
- Where no two colors can trade places, a question with families costs about what one without does.
- Where every color has to be used, it's the whole arrangement that uses them, and not each part or
  copy. In a sum, an arrangement is of one alternative, and has to use them all itself.
- Using every color counts 0 if there are more colors than positions, however many, and isn't a
  mistake. With no colors, only an arrangement with no positions counts.
- Overflow is then about the count that uses every color, even where the unrestricted one wouldn't
  fit.
- Only printing, `terms()`, `==`, the denominator and four or more amounts may need the whole
  polynomial. Building a structure never does, and I never choose how it's counted.
- For any number of colors, or two or three amounts, a structure like 20 teams of 11 or a ring of 60
  bracelets is built and counted within 10 seconds and 1 GB. With families, that's for up to ten
  colors in all, or two or three amounts. Using every color, it's for up to ten colors in all.
- One family that's all used is counted within those limits too, on up to several hundred positions,
  if they outnumber its colors by two at most. Other large families may be out of reach, and so may
  any large one on a nest of more than 10,000 levels.
- So are two amounts on several thousand positions in small teams of one or two sizes, and small
  amounts on tens of thousands of such teams. Where colors may trade places, two or three amounts
  cost about what named ones do.
- A join costs the same however large its sides are, even if I keep them and use them again.
