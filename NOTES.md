# Notes

## Open questions about the spec
- **What does the table hold where a position failed?** Leaving it out would shift every later
  position, so it keeps its slot, which is filled with NaNs. The rest of the table is written, and
  the exit code is 1. If a controller can't test for NaN, don't load a table from such a run.
- **Who states the bounds?** The engineer does, on the command line. Both are absolute, and apply to
  every position.
- **Do "the worst errors across every position" count the failed ones?** The report gives both: the
  worst in the table and, if any position missed its bounds, the worst with those counted too.
- **What's the back-focus error where there's no focus (C = 0)?** C is stored as 0, so the stored
  lens has no focus either, and the error counts as 0. Rounding any other C to 0 is an infinite error.

## Rules that must always hold
1. Each stored entry is one of the two 16-bit values next to the true one.
2. No stored matrix has a determinant that's further from the true one than my bound.
3. No stored matrix has a back-focus distance that's further from the true one than my bound.
4. A position fails only if no way of rounding it meets both bounds.
5. A failed position is always listed, never looks like a matrix in the table, and never moves
   another position from its slot.
6. The report never makes an error look smaller than it is.
7. A run that goes wrong never costs me my calibration file or leaves me half a table.
