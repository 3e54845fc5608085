# Reviews

## 2027-01-07, at a2cccfc

One small bug, in where the output goes. None was found in the numbers.

### What was tried
- About 8,000 random lenses (111,000 positions), against a new model in exact fractions. They had
  halfway, subnormal and huge entries, repeated rows, bounds from -0 to the largest float, and no
  plane, a given one or `auto`. The table, the choice of rounding and of plane, the best tries, the
  worst errors and the list all agreed, and `--errors` never changed a table or a report.
- About 40 odd CSV files: a byte-order mark, other encodings and line endings, a file joined to
  itself, ditto marks, control characters in names, 100,000-digit numbers and files cut short.
- About 100 command lines with links, `..`, pipes, terminals, descriptors, a full or closed output,
  and the program's own outputs as its input.
- 200 kills near the saves, 60 pairs of runs at once, and a calibration file replaced during a run.
  Each file was always whole.
- 1,000,000 positions take 1.3 s, or 12 s if all fail. With `auto`, and a third failing, they take
  114 s, which is within what README.md says.
- Not tried: a power loss, or a disk that ignores case.

### Bugs
1. **A failed write leaves half a table or half a list, if the file is named as `/dev/fd/N`.**
   Take a lens.csv with 1,000 positions, and the table.bin (8,000 bytes) and errors.csv of an earlier
   run. In bash, with a limit of 4 KiB on a file's size standing in for a full disk:

       B="--det-bound 0.001 --focus-bound 0.03"
       (ulimit -f 4; tmp/main lens.csv -o /dev/fd/3 $B 3<>table.bin)
       (ulimit -f 4; tmp/main lens.csv -o /dev/null --errors /dev/fd/3 $B 3<>errors.csv)

   - Right answer: exit code 3, with the old file still whole, as when it's named directly. Rule 7
     in NOTES.md says that a run that goes wrong never leaves half a table, and the ticket says that
     after exit code 3 the list "is never cut off". Both are regular files, and
     test/destinations.py counts `/dev/fd/N` among the names that the program takes for one.
   - What it did: exit code 3, with the old file gone and 4,096 bytes of the new one in its place.
     The table looks like a whole one of 512 positions. The list ends in `129,p129,stored,0.0001`,
     partway through a figure.

### For the owner to decide
These break no rule, and README.md or NOTES.md names most of them, but each could hurt.
- **A calibration file that's cut short is accepted.** Without its last 18 bytes, the sample's last
  d is 0 and not 0.714. The run says "Stored 7 of 7 positions", exits with 0 and stores the wrong
  matrix. A warning about a last row with no line ending would catch that, though not a cut between
  rows.
- **The list and the table on disk can be from different runs,** and nothing in them shows it. A
  kill between the saves, or a table that can't be saved, leaves the new list by the old table. And
  of 60 pairs of runs at once, with different bounds and the same outputs, 6 left one run's list by
  the other's table, though neither run reported trouble.
- **A run with a failed position replaces a good table** with one that has NaNs. A script that
  ignores exit code 1 would load it.
- **Rounding noise in c fails a position that has no focus.** (1, 0, 1e-17, 1) misses with a
  back-focus error of 1e17, where a c of 0 is stored.
- **A name such as `=1+1` goes into the list as it is,** so a spreadsheet would run it as a formula.
- **A bad path for the table can be blamed on `--errors`.** With a new list,
  `-o lens.csv/t --errors e.csv` says `--errors: "lens.csv/t": it isn't a folder`.

## 2027-01-07, a second review, at a24c03f

One very small bug, which loses no data. The code hasn't changed since the review above, so its bug
is still open. This one looked where that one didn't.

### What was tried
- Every point halfway between two 16-bit values, with the float on each side of it, as an entry that
  affects neither error. All went to the right neighbor.
- All 63,488 finite planes, each of which is printed as a number that reads back as itself. And 584
  random positions, run again with their printed errors as the bounds. All were then stored.
- About 120 command lines: repeated, joined and misspelled options, odd forms of numbers, file names
  that aren't UTF-8 or have 255 bytes, input from a pipe, and outputs sent to the standard error.
- 20 files as people or spreadsheets leave them, with rows of commas, a row commented out, `sep=,`,
  padding, and minus signs or exponents in other styles. None was read as a wrong number.
- Ctrl-C, SIGTERM and SIGHUP while it works, and running out of memory (exit code 102). Each left
  the old table as it was. Running out of descriptors gives exit code 3.
- 200,000 columns, a 12 MB name, 20,000,000 empty lines, and `auto` on 200,000 tied or reversed
  distances. Each took under 2 s. README.md's times for 65,536 positions are about right.
- Tables for realistic lenses, read as a controller would: exactly, in 32 and 16 bits, and with
  subnormals taken as 0. Read exactly or in 32 bits, all met their focus bounds.
- Still not tried: a power loss, a disk that ignores case, or a user without root's rights.

### Bugs
1. **The table or the list goes to the standard output, if that's a terminal named as `/dev/tty`.**
   In a terminal:

       B="--det-bound 0.001 --focus-bound 0.03"
       tmp/main examples/zoom.csv -o /dev/tty $B
       tmp/main examples/zoom.csv -o tmp/zoom.bin --errors /dev/tty $B

   - Right answer: exit code 2, with nothing written. NOTES.md says that neither can go to the
     standard output "by any name". The same terminal is refused as `-o /dev/stdout`, `-o $(tty)`
     or `--errors /dev/stderr`.
   - What it did: exit code 0. The table's 56 raw bytes went to the terminal, with `Stored 7 of 7
     positions.` straight after them on the same line. The list was likewise printed above the
     report.

### For the owner to decide
These break no rule, and README.md or NOTES.md touches on the first four, but each could hurt.
- **A good plane makes subnormal entries common.** It brings A near 0. A 70-200 mm zoom whose focus
  stays within 0.02 mm of 44 had none without a plane, and 62 in 256 positions with `auto`. A
  controller that takes them as 0 would miss a bound of 0.005 at 30 of those. For one such row, take
  `200mm,0.22005,167,-0.005,0.75` with `--plane 44`: the report gives 0.0000124, and that controller
  is off by 0.01. README.md says that subnormals must be read, but the report never says that a
  table has any.
- **A controller that works in 16 bits loses what the plane gained.** On a 24-70 mm zoom, with all
  256 positions stored within 0.01, it missed that bound at 133, and was off by up to 0.034.
- **Only the table's size shows that it has a plane.** If it's padded for flash, or loses its last
  two bytes, it looks like a valid table with a P of 0. The sample's first back focus then reads as
  -16.07 and not 51.80.
- **Blanking a row moves every later position up a slot.** With the sample's 35mm line left empty,
  the run says "Stored 6 of 6 positions", and 42mm is in slot 2. A row that's commented out, as
  `#35mm,…`, is stored like any other.
- **The standard error may be the table or the list, and then messages are added to it.** With
  `-o /dev/stderr 2>table.bin >/dev/full`, the message "the table was written, but the report was
  lost" follows the table's 56 bytes, making 151. The exit code is 3.
- **The report may go to the calibration file.** `>> lens.csv` adds it there with exit code 0, and
  the next run refuses the file. The table and the list are both kept from going there.
