# zoomtable

Packs a zoom lens's ray matrices into a table of 16-bit floats for a small controller. It rounds
each entry up or down so that the determinant and the back-focus distance stay within your bounds,
lists the positions where they can't, and reports the worst errors.

## Running it

Build it with `stet build`, which writes tmp/main. Then try the sample, a 24 to 70 mm zoom:

    $ tmp/main examples/zoom.csv -o tmp/zoom.bin --det-bound 0.001 --focus-bound 0.03
    Stored 7 of 7 positions.
    Worst errors in the table:
      determinant 0.00029 at 35mm (slot 2), bound 0.001
      back focus  0.011 at 60mm (slot 5), bound 0.03

With `--focus-bound 0.01`, two positions fail, and each gets a line like this:

    FAILED 35mm (slot 2): no rounding meets both bounds (best try: determinant 0.00029, back focus 0.0105)

**The input** is a CSV file with the columns `position`, `a`, `b`, `c` and `d`. A ray of height y
and angle u leaves the lens at height ay + bu and angle cy + du. So the determinant is ad − bc, and
the back-focus distance is −a/c, in the file's unit of length. Both bounds are absolute.

**The table** has no header. Row n of the input, counting from 0, is in slot n, which is the 8 bytes
at offset 8n: a, b, c and d, each a little-endian IEEE 754 binary16. A failed position's slot has
four NaNs (0x7e00). The controller has to read subnormal numbers, and work in more than 16 bits:
the bounds are on the stored matrix, and don't cover rounding in the controller's own arithmetic.

**The exit code** is 0 if every position was stored, 1 if any failed, 2 for bad input or options,
and 3 if the table or the report couldn't be written.

A matrix can be rounded in 16 ways. They're ranked by the sensitivity of the two properties to each
entry, and the first that meets both bounds in exact arithmetic is stored. 65,536 positions take
about 0.2 s, or 1.3 s if they all fail.

## What's proved

- The matrix chosen for a position is made of the neighbors that were found for its entries, and
  its measured errors are within both bounds. The bounds are checked for each position on every run.
- A position fails only if an entry is beyond ±65,504, or the measured errors of every one of its
  roundings miss a bound.
- Encoding puts each position's chosen matrix in that position's slot, or NaNs if it failed.

## What's only tested

- Finding the two neighbors: at every finite 16-bit value, and the ends and middle of every gap.
- Measuring the errors. test/exact_check.py checks the built program's tables and reports against
  Python's exact fractions, on odd matrices and on bounds within a bit of what can be achieved.
- The sensitivities and the ranking, reading the CSV, the report, the exit codes, and the command
  that joins these parts.
- That a crash or a power loss leaves the old table or the new one, and that the table never
  replaces the input.
