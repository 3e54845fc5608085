# zoomtable

zoomtable is for an optical engineer who has to fit a zoom lens's calibration into a small
controller. It reads the lens's ray matrix at each zoom position, and writes a table of 16-bit
floats. It rounds each entry up or down so that the determinant and the back-focus distance stay
within your bounds, lists the positions where they can't, and reports the worst errors.

## Making a table

Run `stet build` from the project's top, which writes tmp/main. Then try the sample, a 24 to 70 mm
zoom:

    $ tmp/main examples/zoom.csv -o tmp/zoom.bin --det-bound 0.001 --focus-bound 0.03
    Stored 7 of 7 positions.
    Worst errors in the table:
      determinant 0.00029 at 35mm (slot 2), bound 0.001
      back focus  0.011 at 60mm (slot 5), bound 0.03

The input is a CSV file with the columns `position`, `a`, `b`, `c` and `d`. A ray of height y and
angle u leaves the lens at height ay + bu and angle cy + du. So the determinant is ad − bc, and the
back-focus distance is −a/c, in the file's unit of length. Both bounds are absolute, and apply to
every position.

A position fails if none of its 16 roundings meets both bounds, or if an entry is beyond ±65,504.
The table is still written, with NaNs in that position's slot. The exit code tells you how the run
went:

- 0 means that every position was stored.
- 1 means that the table was written, but a position failed.
- 2 means that the input, an option or a place for the output was bad, and nothing was saved.
- 3 means that the table, the report or the list of errors couldn't be written.

## Seeing every position's errors

With a tighter bound, two of the sample's positions fail. The report gives each one's best try, and
`--errors` saves a CSV list of every position's errors, for plotting. It replaces any older list:

    $ tmp/main examples/zoom.csv -o tmp/zoom.bin --det-bound 0.001 --focus-bound 0.01 --errors tmp/errors.csv
    Stored 5 of 7 positions.
    FAILED 35mm (slot 2): no rounding meets both bounds (best try: determinant 0.00029, back focus 0.0105)
    FAILED 70mm (slot 6): no rounding meets both bounds (best try: determinant 0.000265, back focus 0.0107)
    Worst errors in the table:
      determinant 0.00059 at 60mm (slot 5), bound 0.001
      back focus  0.01 at 42mm (slot 3), bound 0.01
    Worst errors, counting failures:
      determinant 0.00059 at 60mm (slot 5), bound 0.001
      back focus  0.0107 at 70mm (slot 6), bound 0.01
    $ cat tmp/errors.csv
    slot,position,status,determinant,back_focus
    0,24mm,stored,0.0000659,0.00953
    1,28mm,stored,0.000204,0.00855
    2,35mm,missed,0.00029,0.0105
    3,42mm,stored,0.000117,0.01
    4,50mm,stored,0.000107,0.00458
    5,60mm,stored,0.00059,0.000915
    6,70mm,missed,0.000265,0.0107

A `missed` row gives the best try's errors. A position with an entry beyond ±65,504 has no best try,
so its row says `out of range` and gives none.

## Meeting a tighter focus bound

A 16-bit entry keeps about three digits, so the further the focus is from where the matrices end,
the larger its error. If the focus stays near one place as the lens zooms, it helps to measure from
a plane there. With a focus bound of 0.005, only 2 of the sample's positions can be stored without a
plane, but all 7 can with one:

    $ tmp/main examples/zoom.csv -o tmp/zoom.bin --det-bound 0.001 --focus-bound 0.005 --plane auto
    Stored 7 of 7 positions.
    Plane: 67.875
    Worst errors in the table:
      determinant 0.000287 at 50mm (slot 4), bound 0.001
      back focus  0.00468 at 24mm (slot 0), bound 0.005

`--plane auto` tries several planes, and keeps the one that stores the most positions. You can
instead give a distance behind the lens, as in `--plane 70`, and the plane P is then the nearest
16-bit value. Each matrix is moved there exactly, to (a + Pc, b + Pd, c, d), and its errors are
measured there. A plane can make things worse, if it's far from the focus, or makes b so large that
the determinant misses its bound.

## For the controller's programmer

- **The table is a run of slots, with no header.** The input's row n, counting from 0 and skipping
  empty lines, is in the 8 bytes at offset 8n. They hold the stored entries A, B, C and D, each a
  little-endian IEEE 754 binary16.
- **A failed position's slot has four NaNs** (0x7e00). If the controller can't test for NaN, don't
  load a table that has a failure.
- **The plane P is in the last two bytes,** in the same format, whenever `--plane` was given. So n
  positions then take 8n + 2 bytes. The last table above has 58, and ends in hex 3e 54. A table
  whose size is a multiple of 8 has no plane, so its P is 0.
- **The back focus is P − A/C.** A controller that only works out −A/C would be off by P.
- **Only the table's size shows that it has a plane.** Padding it for flash can hide that, and every
  back focus is then off by P. So give the controller the table's real size too.
- **Read subnormal numbers in full.** A good plane brings A near 0, which makes subnormal entries
  common. A controller that takes them as 0 can miss your bounds, and the report won't warn you.
- **Work in more than 16 bits.** The bounds are on the stored matrix, and don't cover rounding in
  the controller's own arithmetic.

## What's proved

The proofs start once your file and options have been read, with each number as its nearest 64-bit
float. From there to the bytes that are saved and printed, their arithmetic is exact. They trust
Stet's libraries, and don't rule out a crash. With a plane, the true entries are the moved ones.

**The table**
- Each position has its own slot, which holds a matrix or four NaNs. It has NaNs only if an entry is
  beyond ±65,504, or no rounding meets both bounds.
- Each stored entry is finite, and no other 16-bit value lies between it and the true one. An entry
  that's a 16-bit value already keeps that value.
- Each stored matrix's determinant and back focus are within your bounds of those in your file. That
  back focus is P − A/C, taken from the table's bytes alone.
- The table ends in a plane exactly when you gave `--plane`. If you gave a number, it's the 16-bit
  value that was read. `auto` never stores fewer positions than a run without a plane.

**The report and the list**
- The report gives the table's plane, names every failed position, and gives figures for each best
  try. Its worst errors are no less than any stored position's, and those that count failures are no
  less than any best try's.
- A best try is one of that position's roundings, and no other is better on one error and as good on
  the other, when errors are rounded up to 64-bit floats. Its back-focus error is infinite only if
  every rounding's is.
- The list has its header and a row for each slot, in order, with that slot's status and figures for
  its errors. Asking for it can't change the table or the report.
- A figure for a best try, or in the list, is within its bound exactly when its error is. That no
  figure is less than its error is checked on every call, before anything is saved.

**Your files**
- A run changes no file except by one save of the list, if you asked for it, and then one of the
  table, each to the path that you named. It prints the report only after those.
- Before each save, it checks that the path isn't the calibration file, the standard output or the
  other output, and that its name isn't refused. Before it saves anything or prints the report, it
  checks that the report won't go into the calibration file, if that's a regular file.
- With valid options, exit codes 0 and 1 mean what they say above. Exit code 2 means that nothing
  was saved, because the input couldn't be read or was refused, or one of those checks failed. Exit
  code 3 means that a lookup, a save or the printing failed, or that the saved list turned out to be
  in the table's place.

## What's only tested

- Tests check how the options and the CSV are read, including that each row becomes a position, in
  order, and that a plane is rounded to the nearest finite 16-bit value.
- Plain models check which rounding is stored when several would do, which is the best try when
  none is best on both errors, and which plane `auto` chooses. Tests check that giving that plane
  gives the same table and report.
- Tests check the rest of the text: that a figure is close to its error and is written out in the
  right digits, the report's count and layout, that no stored position is listed as failed, which
  position is named as the worst, the reason given for an entry beyond ±65,504, the list's names and
  quoting, and that its figures are the report's.
- Simulations and scripts check that a failed save, a crash or a power loss leaves each file whole,
  and that no message is added to one. They also check that the checks on paths give the right
  answers, by any name for a file, and that a message names `--errors` just when the list's path is
  at fault.
- test/exact_check.py checks the built program's tables, reports and lists against Python's exact
  fractions. That's also the check that the proofs give bits the same values as the processor does.

To run it all, use `stet prove --thorough` and then `stet test --thorough --scripts`. NOTES.md has
the finer rules, such as how ties are settled.

## Limits

- A row is one line, so a cell with a line break is refused, in any column and in the header. For a
  ditto mark, write `""""`, as a spreadsheet does.
- The last row needs no line ending, so a file that's cut off inside its last number, or between
  rows, can't be noticed.
- A plane has to be from -65504 to 65504. With one, the limit of ±65,504 applies to the moved
  entries.
- 65,536 positions take about 0.2 s, or 1 s if they all fail. `auto` takes about twice as long as
  giving a plane if its first choice fits everything, and up to 20 times as long if nothing fits.
- The list is saved first, so if it can't be written, the table isn't touched and there's no report.
  After exit code 3, the list may be the old one or the new.
- To survive a power loss, a save needs a disk with a journal, which a FAT memory card doesn't have.

## Where the output can't go

The table, the list and the report each need a place of their own, which isn't the calibration file.
Anything else, such as sending the report there with `>>`, gives exit code 2. The report's place is
the standard output, and `/dev/tty` counts as that whenever it's a terminal. You can still send any
output to `/dev/null`, type the calibration at the terminal that shows the report, or show the list
with `--errors /dev/tty` while the report goes to a file.

The table and the list are each written beside the old file, which is then replaced in one step.
That can't be done under these names, so they're refused with exit code 2. Give the file's own name
instead, or a link to that.
- A regular file can't be named by its descriptor, as `/dev/fd/3`, `/dev/stdin`, `/dev/stderr` or
  `/proc/self/fd/3`, however that's spelled, or by a link to one of those.
- No other regular file, old or new, can have a name that begins with `/dev/`, such as
  `/dev/fd/4/table.bin`. Files in `/dev/shm` are fine.
- An old file can't be named by a link that Stet won't follow, such as another user's in /tmp.

A pipe as the table or the list gives exit code 3. So do a few roundabout names, such as
`/proc/thread-self/fd/3`, which leave the file as it was. A regular file that root keeps in /dev is
written in place if its name gets there by `..`, the working folder or a link to a folder.

If the standard error is sent to the calibration file, the table or the list, a run that goes wrong
leaves out its message, and only gives its exit code. An empty file, as after `2>table.bin`, still
gets the reason for exit code 2. A mistake in the options, or a message from Stet itself, as when
memory runs out, always goes to the standard error.
