# Notes

## Open questions about the spec
- **Can a row be reversed?** The spec has flippable rings but no flippable rows, so here a row has
  no symmetry at all. A reversible one can be built from supplied symmetries.
- **What does it mean to add?** The spec names only "side by side" (multiply) and "inside" (nest).
  A sum is taken in its usual sense: an arrangement of one structure or of the other.
- **What overflows?** A count is an Int, and is refused only if the count itself is over 2^63 - 1.
  Each way of counting also has a form that returns a number of any size.
- **Are amounts that don't add up to the positions a mistake?** Here they give a count of 0, which
  is true, and which suits a sum of structures of different sizes.
- **May a sum have alternatives of different sizes?** Here it may. Then dividing just its
  `positions` among the colors misses the smaller ones: `ring(4).plus(row(2))` has 10 arrangements
  in two colors, and the divisions of 4 add up to 6. The alternative is to refuse such a sum.

## Rules that must always hold
1. A count is what I'd get by listing every arrangement and crossing out those that a symmetry
   turns into one I already have.
2. A count is never rounded or wrapped. If it's too large I'm told so, and if it fits I get it.
3. The counts for all the ways of dividing the positions among the colors add up to the
   unrestricted count. For a sum, that takes in the size of each alternative.
4. Adding structures adds their counts, and placing them side by side multiplies them. Nesting
   counts as if each inner arrangement were a color of the outer structure.
5. Symmetries that aren't closed under composition are refused, and I'm shown one that's really
   missing. Symmetries that are closed are accepted.

## Other rules
- A shape with no positions has one arrangement, even with no colors.
- A supplied symmetry that's repeated counts once, and their order doesn't matter.
- The symmetry that moves nothing has to be supplied like any other. It isn't added for you.
- A sum tells its two sides apart even if they're the same shape, so `a.plus(a)` has twice the count.
- A sum's `positions` is that of its largest alternative. Given amounts count only the alternatives
  that have as many positions as the amounts add up to.
- Colors are never interchangeable: swapping red and blue makes a different arrangement.
