# Notes

## Rules that must always hold
Comments in src/ cite these by number, so mend those if a number changes. With a plane P, the true
matrix is the file's, moved to (a + Pc, b + Pd, c, d) with no rounding. Without one, P is 0.

1. Each stored entry is one of the two 16-bit values next to the true one.
2. No stored matrix has a determinant that's further from the true one than my bound.
3. No stored matrix has a back focus that's further from the one in my file than my bound. That back
   focus is P − A/C, taken from the table's bytes alone.
4. A position fails only if no way of rounding it meets both bounds.
5. A failed position is always listed, never looks like a matrix in the table, and never moves
   another position from its slot.
6. Neither the report nor the list of errors ever makes an error look smaller than it is.
7. My files stay whole, whatever goes wrong and by whatever names I give them. Nothing goes into my
   calibration file. The table and the list are each the old one or exactly the new one, and are
   never cut off or added to, even by one of the run's messages.
8. The report never ends up in my table, and the table never takes the report's place.
9. In a file that's accepted, every line after the header that isn't empty has its own slot, in
   order.
10. No rounding of a failed position beats its best try on one error while being as good on the
    other.
11. `auto` never stores fewer positions than a run without a plane.
12. Giving the plane that `auto` printed gives the same table and the same report.
13. A row of the list says `stored` exactly when its slot holds a matrix.
14. A run that writes the list gives the same table and report as one without it.
15. A message about a path names `--errors` only when the list's path is at fault.

## Other rules
These are the ones that neither SPEC.md nor README.md gives.

**The input**
- Columns may come in any order and either case, and others are ignored. A position's name is only
  a label: rows aren't sorted, and names may repeat.
- A cell with an LF or a CR is refused with the line on which its row begins. A quote that's out of
  place or never closed, or a lone CR outside quotes, is refused as bad CSV.
- A malformed row, or a file with no positions, stops the run before the table is touched.
- A number that's read or printed stands for its nearest 64-bit float. So (1.00005, 0, 0, 1) misses
  a determinant bound of 0.00005, by 1e-16, and a C of 1e-400 is 0.

**Rounding**
- An error may equal its bound, and a bound may be 0, or -0, which is the same.
- The determinant is compared with the input's own, which needn't be 1.
- Only a C of exactly 0 means no focus. It's stored as 0, with no back-focus error, and rounding any
  other C to 0 is an infinite error. A C such as 1e-17 is a very distant focus, which will fail
  unless A is about as small.
- Of the roundings that meet both bounds, it prefers the one whose larger error, as a share of its
  bound, is predicted to be least. A tie goes by the other error, and then to the nearer neighbors.
- A failure's best try is chosen from all of its roundings, by their real errors rounded up to
  64-bit floats, in which shares are worked out too. A finite back-focus error always beats an
  infinite one. After that:
  - If both bounds are above 0, the least larger share wins. A tie goes to the least smaller share,
    then the least back-focus error, and then the least determinant error.
  - If the focus bound is 0, the least back-focus error wins, and then the least determinant error.
  - If only the determinant bound is 0, the least determinant error wins, and then the least
    back-focus error.
- If a best try's errors are finite, the position can be stored with those as the bounds.

**The plane**
- A number that's halfway between two 16-bit values goes to the even one, and a zero is +0. The
  number, like the middle that `auto` works out, is a 64-bit float before it's rounded.
- Whenever `--plane` is given, the report's second line gives P, even if every position fails.
- An entry to which the move adds 0 stays as it is, even a -0, so a plane of 0 changes no slot. One
  that the move cancels is +0.
- `auto` sorts the distances -a/c that are within ±65,504, keeping repeats. It considers 0, the
  middle of the least and the greatest, and the distance at place k × (n − 1) / 16, rounded down,
  for each k from 0 to 16. With no distances, P is 0. A tie goes to the plane that's nearest the
  rounded middle, and then to the lower.

**The report and the list**
- An error is rounded up to three digits, or to its bound if it meets that and the bound is nearer.
  An infinite one is `Infinity`. If positions tie for the worst, the first is named.
- The report only gives the worst errors in the table if something is stored, and those that count
  failures if there's a best try.
- The list's lines end in LF, and its names and figures are as the report would give them. A name is
  quoted only if it has a comma or a quote. Nothing else is escaped, even a name that a spreadsheet
  would take for a formula.

**Where the output goes**
- If several things are wrong, the message is about the first of these: the calibration file can't
  be read, the report would go there, it's malformed, the table's place is refused, the list's place
  is refused, and a save fails.
- A message about the list's place, or about saving it, names `--errors`.
- /dev/tty counts as the standard output even if that's a different terminal. The reverse isn't
  noticed: after `>/dev/tty`, that terminal is only known by that name.
- On a disk that ignores case, two new names such as `out` and `OUT` are only found to be one file
  once the list is saved. The run then stops with exit code 3, and writes no table.
