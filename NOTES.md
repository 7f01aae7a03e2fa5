# Notes

## Rules that must always hold
1. A count is what I'd get by listing every arrangement and crossing out those that a symmetry
   turns into one I already have. With families of colors, it's a symmetry and a renaming together.
   If every family has one color, that's the count with named colors. A count that uses every color
   keeps just those of the arrangements in which each color, of each family, appears.
2. A count is never rounded or wrapped. If it fits I get it, and if it overflows I'm told so.
   Overflow means that the very count that I asked for is over 2^63 - 1. It makes no difference how
   large the numbers on the way are, or the count with named colors, or the unrestricted one.
3. The counts for all the ways of dividing the positions among the colors add up to the
   unrestricted count. For a sum, that takes in the size of each alternative. With families, each
   way is taken once whatever the order within a family, and they add up to the count for its sizes.
4. Adding structures adds their counts. With named colors, placing them side by side multiplies
   them, and nesting counts as if each inner arrangement were a color of the outer structure. Where
   joins are more than ten deep, this supposes that no two different parts have the same SHA-256.
5. Symmetries that aren't closed under composition are refused, and I'm shown one that's really
   missing. Symmetries that are closed are accepted.
6. A count is the one that the structure's written-out polynomial gives, however the structure was
   described and however large it is.
7. Two kinds of ordinary count are refused without being worked out, and without waiting for the
   polynomial, whenever a quotient is already too large to fit. For a sum, the quotient is added up
   over the alternatives that the question can fill.
   - For given amounts of named colors, it's the colorings divided by the symmetries.
   - For one family that's all used, it's the ways to split the positions into that many kinds,
     divided by the symmetries. That's on up to 1,000 positions. The exceptions are an unordered
     group of more than 1,000 copies that may have no positions, and a nest of more than 10,000
     levels.
8. No structure that I'm allowed to build makes a count panic because of its number of positions
   alone.

## Other rules
- A shape with no positions has one arrangement, even with no colors. With no colors, no other
  arrangement counts, whether or not every color has to be used.
- Supplied symmetries may come in any order, and one that's repeated counts once. The one that moves
  nothing has to be supplied like any other.
- A sum tells its two sides apart even if they're the same shape, so `a.plus(a)` has twice the
  count. A renaming never moves an arrangement to another alternative.
- An amount of 0 or a family of no colors adds nothing, and no families means no colors. The order
  of the amounts within a family makes no difference. A family with more colors than there are
  positions counts the same as one with as many, unless every color has to be used.
- I never choose how a count is worked out. A structure like 20 teams of 11 or a ring of 60
  bracelets is built and counted within 10 seconds and 1 GB, for any number of named colors, or for
  two or three amounts. With families, or using every color, that's for up to ten colors in all.
  These are within the same limits:
  - two amounts on several thousand positions in small teams of one or two sizes, and small amounts
    on tens of thousands of such teams;
  - one family that's all used, on up to several hundred positions that outnumber its colors by two
    at most, in a nest of up to 10,000 levels.
