# zoomtable

Packs a zoom lens's ray matrices into a table of 16-bit floats for a small controller. It rounds
each entry up or down so that the determinant and the back-focus distance stay within your bounds,
lists the positions where they can't, and reports the worst errors.

## Running it

Build it with `stet build`, which writes tmp/main. Then try the sample, a 24 to 70 mm zoom:

    $ tmp/main examples/zoom.csv -o tmp/zoom.bin --det-bound 0.001 --focus-bound 0.03
    Stored 7 of 7 positions.
    Worst errors in the table:
      determinant 0.00029 at 35mm (slot 2), bound 0.001
      back focus  0.011 at 60mm (slot 5), bound 0.03

With `--focus-bound 0.01`, two positions fail, and each gets a line like this:

    FAILED 35mm (slot 2): no rounding meets both bounds (best try: determinant 0.00029, back focus 0.0105)

**The input** is a CSV file with the columns `position`, `a`, `b`, `c` and `d`. A ray of height y
and angle u leaves the lens at height ay + bu and angle cy + du. So the determinant is ad − bc, and
the back-focus distance is −a/c, in the file's unit of length. Both bounds are absolute.
A row is one line, so a cell that contains a line break is refused, in any column and in the header.
For a ditto mark, write `""""`, as a spreadsheet does. The last row needs no line ending, so a file
that's cut off inside its last number, or between rows, can't be noticed.

**The table** has no header. Row n of the input, counting from 0, is in slot n, which is the 8 bytes
at offset 8n: a, b, c and d, each a little-endian IEEE 754 binary16. A failed position's slot has
four NaNs (0x7e00), so if the controller can't test for NaN, don't load a table that has a failure.
The controller has to read subnormal numbers, and work in more than 16 bits: the bounds are on the
stored matrix, and don't cover rounding in the controller's own arithmetic.

**The exit code** is 0 if every position was stored, 1 if any failed, 2 for bad input or options or
a place that the output can't go, and 3 if the table, the report or the list of errors couldn't be
written.

A matrix can be rounded in 16 ways. They're ranked by the sensitivity of the two properties to each
entry, and the first that meets both bounds in exact arithmetic is stored. 65,536 positions take
about 0.2 s, or 1 s if they all fail.

**A failure's best try** is chosen from all of its roundings, by their real errors. A finite
back-focus error always beats an infinite one. After that:
- If both bounds are above 0, each error is taken as a share of its bound, and the least larger
  share wins. A tie goes to the least smaller share, then the least back-focus error, and then the
  least determinant error.
- If the focus bound is 0, the least back-focus error wins, and then the least determinant error.
- If only the determinant bound is 0, the least determinant error wins, and then the least
  back-focus error.

Here the errors are rounded up to 64-bit floats, and the shares are worked out in those.

## Measuring from a plane

A 16-bit entry keeps about three digits, so the further the focus is from where the matrices end,
the larger its error. A plane helps when the back focus is the bound that fails, and the focus stays
near one place as the lens zooms. The sample's runs from 52 to 84 mm. With a focus bound of 0.005,
only 2 of its 7 positions can be stored without a plane, but all 7 can with one:

    $ tmp/main examples/zoom.csv -o tmp/zoom.bin --det-bound 0.001 --focus-bound 0.005 --plane auto
    Stored 7 of 7 positions.
    Plane: 67.875
    Worst errors in the table:
      determinant 0.000287 at 50mm (slot 4), bound 0.001
      back focus  0.00468 at 24mm (slot 0), bound 0.005

**`--plane Z`** takes a distance behind the lens, in the file's unit, from -65504 to 65504. The
plane, P, is the nearest 16-bit value. Each matrix is moved there exactly, to
(a + Pc, b + Pd, c, d), which has the same determinant and a back focus that's P less. The moved
matrix is then the true one for every rule here, including the limit of ±65,504 on entries. A plane
can also make things worse, if it's far from the focus, or makes b so large that the determinant
misses its bound.

**`--plane auto`** tries 0, the middle of the positions' back focuses, and 17 of them, evenly spaced
in sorted order. It leaves out any beyond ±65,504. The plane that stores the most positions wins. A
tie goes to the one nearest the middle, and then to the lower. Giving the plane that it prints gives
the same table and report. It takes about twice as long as giving a plane if everything fits at the
middle, and up to 20 times as long if nothing fits anywhere.

**The controller** finds P in the table's last two bytes, as a little-endian binary16. They follow
the last slot whenever `--plane` is given, even if P is 0, so n positions take 8n + 2 bytes. The
table above has 58, and ends in hex 3e 54. A table whose size is a multiple of 8 has no plane, so
its P is 0. **The back focus is then P − A/C,** where A and C are a slot's stored entries. A
controller that only works out −A/C would be off by P.

## Listing every position's errors

The report gives only the worst errors. To plot them all, add **`--errors FILE`**, which writes a
CSV list and replaces any older one. The table and the report are the same as without it.

    $ tmp/main lens.csv -o table.bin --det-bound 0.001 --focus-bound 0.01 --errors errors.csv

For a lens with three positions, two of which fail, errors.csv might be:

    slot,position,status,determinant,back_focus
    0,"50mm, near",stored,0.000107,0.00458
    1,35mm,missed,0.00029,0.0105
    2,tele,out of range,,

There's a row for each position, in slot order, and every line ends in LF. A `stored` row gives the
stored matrix's errors, and a `missed` row its best try's. An `out of range` row, for an entry
beyond ±65,504, has none. Errors are rounded up and written as in the report, and with a plane
they're the errors at that plane. A name is quoted only if it has a comma or a quote.

The list is written whenever the exit code is 0 or 1, and isn't touched if it's 2. It's saved before
the table, so if it can't be written, the exit code is 3, the table isn't touched and there's no
report. After any exit code of 3, the list may be the old one or the new. It needs a place of its
own: naming the calibration file, the table or the standard output gives exit code 2.

## Where the output can go

The table and the list are each written beside the old file, which is then replaced in one step.
That can't be done under the names below, so **they're refused on every run,** with exit code 2 and
nothing saved. Give the file's own name instead, or a link to that.
- A regular file that's named by its descriptor, as `/dev/fd/3`, `/dev/stdin`, `/dev/stderr` or
  `/proc/self/fd/3`, however that's spelled, or by a link to one of those.
- Any other regular file, old or new, whose name begins with `/dev/`, such as `/dev/fd/4/table.bin`.
  Files in `/dev/shm` are fine.
- An old file that's named by a link that Stet won't follow, such as another user's in /tmp.

A few roundabout names, such as `/proc/thread-self/fd/3`, can't be followed at all. They give exit
code 3, and leave the file as it was.

Nothing goes into the calibration file. Sending the report there, as with `>> lens.csv`, gives exit
code 2, though you can type the calibration at the terminal that shows the report.

If the standard error is sent to the calibration file, the table or the list, a run that goes wrong
leaves out its message, and only gives its exit code. The exception is an empty file, as after
`2>table.bin`, which gets the reason for an exit code of 2. That doesn't cover a mistake in the
options, when the files aren't known yet, or a message from Stet itself, as when memory runs out.

The table and the list can't go to the standard output, and `/dev/tty` counts as that whenever it's a
terminal. With the report sent to a file, `--errors /dev/tty` shows the list.

Any output may go to `/dev/null`. A pipe as the table or the list gives exit code 3.

## What's proved

The proofs start once your file and options have been read, with each number as its nearest 64-bit
float. From there to the bytes that are saved and printed, their arithmetic is exact. They trust
Stet's libraries, and don't rule out a crash. If the table has a plane, the true entries are those
moved to it.

**The table**
- Each position has its own slot, which holds either a matrix or four NaNs.
- Each stored entry is finite, and no other 16-bit value lies between it and the true one. An entry
  that's a 16-bit value already keeps that value.
- Each stored matrix's determinant and back-focus distance are within your bounds of those in your
  file. That back focus is P − A/C, taken from the table's bytes alone.
- A slot has NaNs only if an entry is beyond ±65,504, or no rounding meets both bounds.
- Two bytes follow the slots if you gave `--plane`, and none if you didn't. If you gave a number,
  they're the 16-bit value that it was read as. That P is finite is only tested.
- `auto` never stores fewer positions than a run without a plane.

**The report**
- It gives the table's plane, if there is one.
- It names every position whose slot has NaNs as failed.
- If anything is stored, it gives worst errors that are no less than any stored position's. If any
  position missed its bounds, it also gives worst errors that are no less than any best try's.
- Each position that missed its bounds has a line with figures for its best try.
- A best try is one of that position's roundings, and no other is better on one error and as good on
  the other. Its back-focus error is infinite only if every rounding's is. Here errors are compared
  after rounding up to 64-bit floats.

**The list of errors**
- If you gave `--errors`, the list is saved before the table. It has the header, a row for each
  slot, in order, and nothing else.
- A row says `stored` exactly when its slot holds a matrix, and then gives figures for that matrix.
  Otherwise it says `out of range` if an entry is beyond ±65,504, and else `missed`, with figures
  for a best try.
- The table and the report are worked out from the positions, the bounds and `--plane` alone, so
  `--errors` can't change them.

**The figures, in the report and the list**
- No figure is less than its error. This is checked on every call: if shortening an error to three
  digits ever rounded it down, the run would stop before it saved anything.
- A figure on a FAILED line or in the list is within its bound exactly when its error is.
- That a figure is close to its error is only tested. So is writing any number out in digits,
  including the plane.

**The command**
- It changes no file except by one save of the table and, with `--errors`, one of the list, each to
  the path that you named. It prints the report only after those saves.
- Before each save, it checks that the path isn't the calibration file, the standard output or the
  other output, and that its name isn't one of those that are refused. /dev/tty counts as the
  standard output if that's a terminal. Any output may go to /dev/null.
- Before it saves anything or prints the report, it checks that the standard output isn't the
  calibration file, if that's a regular file.
- With valid options, the exit code means:
  - 0: every slot holds a matrix, the table was saved, and the report was printed.
  - 1: the same, but a slot has NaNs.
  - 2: nothing was saved, because the file couldn't be read or was refused, or an output failed one
    of those checks.
  - 3: a path couldn't be looked up, a save failed, the report couldn't be printed, or the saved
    list turned out to be in the table's place.

## What's only tested

- Reading the options and the CSV: that a good file is accepted, that every line after the header
  that isn't empty becomes a position, in order, and that `--plane`'s number is rounded to the
  nearest 16-bit value.
- Which plane `auto` chooses, beyond its being no worse than 0, and that giving the plane that it
  printed gives the same table and report.
- Which rounding is chosen when several meet the bounds: the sensitivities, the ranking and its
  ties. And which is a failure's best try, where one rounding has the better determinant and another
  the better back focus. Both are compared with plain models.
- The rest of the report: its count, that the plane's line is the second, that no stored position is
  listed as failed, which position it names as the worst, and the reason that it gives for an entry
  beyond ±65,504.
- The rest of the list: that each row has its position's name, quoted so that it stays in its
  column, that its figures are the report's, and that a message about a path names `--errors` just
  when it's the list's.
- That a failed save, a crash or a power loss leaves each file whole, either old or new. A power
  loss needs a disk with a journal, which a FAT memory card doesn't have. And a regular file that's
  kept in /dev itself, as only root can do, is written in place if its name gets there by `..`, the
  working folder or a link to a folder.
- That the checks on paths give the right answers: they recognize a file by its other names, such as
  links, even if the table isn't there yet, don't take two files for one, and refuse the names under
  which a save isn't whole.
- That no message is added to the calibration file, the table or the list.
- That the proofs give bits the same values as the processor does. test/exact_check.py also checks
  the built program's tables, reports and lists against Python's exact fractions, on odd matrices
  and planes, and on bounds within a bit of what can be achieved.
