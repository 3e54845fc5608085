# Reviews

## 2027-01-07, at a2cccfc

One small bug, in where the output goes. None was found in the numbers.

### What was tried
- About 8,000 random lenses (111,000 positions), against a new model in exact fractions. They had
  halfway, subnormal and huge entries, repeated rows, bounds from -0 to the largest float, and no
  plane, a given one or `auto`. The table, the choice of rounding and of plane, the best tries, the
  worst errors and the list all agreed, and `--errors` never changed a table or a report.
- About 40 odd CSV files: a byte-order mark, other encodings and line endings, a file joined to
  itself, ditto marks, control characters in names, 100,000-digit numbers and files cut short.
- About 100 command lines with links, `..`, pipes, terminals, descriptors, a full or closed output,
  and the program's own outputs as its input.
- 200 kills near the saves, 60 pairs of runs at once, and a calibration file replaced during a run.
  Each file was always whole.
- 1,000,000 positions take 1.3 s, or 12 s if all fail. With `auto`, and a third failing, they take
  114 s, which is within what README.md says.
- Not tried: a power loss, or a disk that ignores case.

### Bugs
1. **A failed write leaves half a table or half a list, if the file is named as `/dev/fd/N`.**
   Take a lens.csv with 1,000 positions, and the table.bin (8,000 bytes) and errors.csv of an earlier
   run. In bash, with a limit of 4 KiB on a file's size standing in for a full disk:

       B="--det-bound 0.001 --focus-bound 0.03"
       (ulimit -f 4; tmp/main lens.csv -o /dev/fd/3 $B 3<>table.bin)
       (ulimit -f 4; tmp/main lens.csv -o /dev/null --errors /dev/fd/3 $B 3<>errors.csv)

   - Right answer: exit code 3, with the old file still whole, as when it's named directly. Rule 7
     in NOTES.md says that a run that goes wrong never leaves half a table, and the ticket says that
     after exit code 3 the list "is never cut off". Both are regular files, and
     test/destinations.py counts `/dev/fd/N` among the names that the program takes for one.
   - What it did: exit code 3, with the old file gone and 4,096 bytes of the new one in its place.
     The table looks like a whole one of 512 positions. The list ends in `129,p129,stored,0.0001`,
     partway through a figure.

### For the owner to decide
These break no rule, and README.md or NOTES.md names most of them, but each could hurt.
- **A calibration file that's cut short is accepted.** Without its last 18 bytes, the sample's last
  d is 0 and not 0.714. The run says "Stored 7 of 7 positions", exits with 0 and stores the wrong
  matrix. A warning about a last row with no line ending would catch that, though not a cut between
  rows.
- **The list and the table on disk can be from different runs,** and nothing in them shows it. A
  kill between the saves, or a table that can't be saved, leaves the new list by the old table. And
  of 60 pairs of runs at once, with different bounds and the same outputs, 6 left one run's list by
  the other's table, though neither run reported trouble.
- **A run with a failed position replaces a good table** with one that has NaNs. A script that
  ignores exit code 1 would load it.
- **Rounding noise in c fails a position that has no focus.** (1, 0, 1e-17, 1) misses with a
  back-focus error of 1e17, where a c of 0 is stored.
- **A name such as `=1+1` goes into the list as it is,** so a spreadsheet would run it as a formula.
- **A bad path for the table can be blamed on `--errors`.** With a new list,
  `-o lens.csv/t --errors e.csv` says `--errors: "lens.csv/t": it isn't a folder`.
