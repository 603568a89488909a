# Notes

## Open questions
SPEC.md is a brief, so these were decided without the owner.

- **How short is "briefly"?** Five widths or fewer, unless the caller chooses another number.
- **Is a brief change of alignment a jump?** No. Edges line up by chance as one passes another, and
  rounding makes them flicker. A jump is a change in which boxes are shown, or in which side of each
  other they're on. Alignment is still tracked as a relation.
- **When has a lone box "wrapped"?** When it shares a row, at some tested width, with a box from the
  row above it. Otherwise every footer under two columns would be a fault.
- **Are coordinates whole numbers?** Yes, so that "only touch" has an exact meaning.

## Rules that must always hold
1. The fault is there at every width of the range that I'm given, and isn't at the tested widths
   just outside it.
2. No broken width is missed, even if it's the only one.
3. Boxes that only touch never count as overlapping.
4. A child that spills only because its parent does is listed under the parent's fault, and doesn't
   get its own.
5. An overlap that I said was intended isn't a fault, and doesn't hide any other.
6. The worst width is inside the range, and the fault is no worse anywhere else in it.
