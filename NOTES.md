# Notes

## Open questions about the spec
- Should a message ever go into one of your files? The ticket lets a refusal go to `2>table.bin`, but
  also says that a file is never added to. So with `2>>table.bin` or `>>lens.csv 2>&1` the file is
  kept whole, and the message is lost. That includes `--errors /dev/stderr 2>>build.log`.

## Rules that must always hold
With a plane P, the true matrix is the file's, moved to (a + Pc, b + Pd, c, d) with no rounding.

1. Each stored entry is one of the two 16-bit values next to the true one.
2. No stored matrix has a determinant that's further from the true one than my bound.
3. No stored matrix has a back-focus distance that's further from the true one than my bound.
4. A position fails only if no way of rounding it meets both bounds.
5. A failed position is always listed, never looks like a matrix in the table, and never moves
   another position from its slot.
6. The report never makes an error look smaller than it is.
7. A run that goes wrong never costs me my calibration file or leaves me half a table.
8. The report never ends up in my table, and the table never takes the report's place.
9. In a file that's accepted, every line after the header that isn't empty has its own slot, in
   order.
10. No rounding of a failed position beats its best try on one error while being as good on the
    other.
11. For every stored position that has a focus, P − A/C, taken from the table's bytes alone, is
    within my bound of the back focus in my file.
12. `auto` never stores fewer positions than a run without a plane.
13. Giving the plane that `auto` printed gives the same table and the same report.
14. A row of the list of errors says `stored` exactly when its slot holds a matrix.
15. No figure in the list is less than the error that it stands for.
16. A run that writes the list gives the same table and report as one without it.
17. A message about a path names `--errors` only when the list's path is at fault.
18. By whatever name I give it, a file that the run saves is the old one or exactly the new one,
    never cut off or added to.
19. No table, list or report ever goes into my calibration file.
20. No message of the run's is added to my calibration file, my table or my list.

## Other rules
- A failed position keeps its slot, filled with NaNs. The rest of the table is written, and the exit
  code is 1.
- The engineer states the bounds, on the command line. Both are absolute, and apply to every
  position.
- The report gives the worst errors in the table and, if any position missed its bounds, the worst
  with those positions' best tries counted too.
- An entry beyond ±65,504 fails its position, whatever the bounds are, and there's no best try.
  With a plane, that goes by the moved entries, and not the file's.
- A number that's read or printed stands for its nearest 64-bit float. So (1.00005, 0, 0, 1) misses
  a determinant bound of 0.00005, by 1e-16, and a C of 1e-400 is 0.
- An entry that's a 16-bit value already is stored unchanged.
- An error may equal its bound, and a bound may be 0, or -0, which is the same.
- The determinant is compared with the input's own, which needn't be 1.
- A C of exactly 0 is stored as 0, and has no back-focus error. Rounding any other C to 0 is an
  infinite error.
- Only a C of exactly 0 means no focus. One such as 1e-17 is a very distant focus, which will fail
  unless A is about as small.
- Of the roundings that meet both bounds, it prefers the one whose larger error, as a share of its
  bound, is predicted to be least. A tie goes by the other error, and then to the nearer neighbors.
- If a best try's errors are finite, the position can be stored with those as the bounds.
- A reported error is rounded up to three digits, or to its bound if it meets that and the bound is
  nearer. If positions tie for the worst, the first is named.
- Columns may come in any order and either case, and others are ignored. A position's name is only
  a label: rows aren't sorted, and names may repeat.
- A cell with an LF or a CR is refused, with the line on which its row begins. A quote that's out of
  place or never closed, or a lone CR outside quotes, is refused as bad CSV.
- The last row needs no line ending, since files typed by hand often lack one.
- A malformed row, or a file with no positions, stops the run before the table is touched.
- The table can't go to the standard output, by any name, since the report goes there. Both may go
  to /dev/null.
- /dev/tty counts as the standard output whenever that's a terminal, even a different one. The
  reverse isn't noticed: after `>/dev/tty`, that terminal is only known by that name.
- If the standard output is the calibration file, by any name, the run stops with exit code 2, even
  if the file is malformed. That's only for a regular file, so one terminal can be both.
- If the standard error is a regular file that's also the calibration file, the table or the list,
  a run that goes wrong only gives its exit code. But an empty one gets the message for exit code 2.
- `--plane` takes `auto` or a number from -65504 to 65504. Anything else stops the run, with exit
  code 2, before the table is touched.
- The plane is the 16-bit value nearest to the number. A tie goes to the even one, and a zero is +0.
  The number, like the middle that `auto` works out, is a 64-bit float before it's rounded.
- Whenever `--plane` is given, the table ends in P and the report's second line gives it, even if P
  is 0 or every position fails.
- An entry to which the move adds 0 stays as it is, even a -0, so a plane of 0 changes no slot. One
  that the move cancels is +0.
- `auto` sorts the distances -a/c that are within ±65,504, keeping repeats. It considers 0, the
  middle of the least and the greatest, and the distance at place k × (n − 1) / 16, rounded down,
  for each k from 0 to 16. With no distances, P is 0.
- Of those planes, the one that stores the most of the file's positions wins. A tie goes to the one
  nearest the rounded middle, and then to the lower.
- `--errors` writes a CSV list with a row for each slot, whenever the exit code is 0 or 1. Its names
  and figures are as the report would give them, so an infinite error is `Infinity`.
- A name in the list is quoted only if it has a comma or a quote. Nothing else is escaped, even a
  name that a spreadsheet would take for a formula.
- The list is saved whole, before the table. If it can't be, the exit code is 3, the message names
  `--errors`, the table isn't touched and there's no report. Exit code 2 leaves the list alone.
- The list can't go to the calibration file, the table or the standard output, by any name, even if
  the table isn't there yet. That stops the run with exit code 2. It may always go to /dev/null.
- On a disk that ignores case, two new names such as `out` and `OUT` are only found to be one file
  once the list is saved. The run then stops with exit code 3, and writes no table.
