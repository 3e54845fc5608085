#!/bin/sh
# Tests the output and exit codes of the built program, $PROGRAM. It runs in an empty folder.
set -eu

# Runs a command, saves what it prints in the files out and err, and checks its exit code.
expect_exit() {
  expected_code=$1
  shift
  code=0
  "$@" > out 2> err || code=$?
  if [ "$code" != "$expected_code" ]; then
    echo "$*: expected exit code $expected_code, but got $code: $(cat err)"
    exit 1
  fi
}

expect_text() {
  grep -qF -- "$2" "$1" || { echo "expected '$2' in $1, but got: $(cat "$1")"; exit 1; }
}

printf 'position,a,b,c,d\nwide,1,8,-0.03125,0.75\n' > lens.csv
printf '\000\074\000\110\000\250\000\072' > expected
expect_exit 0 "$PROGRAM" lens.csv -o table --det-bound 0 --focus-bound 0
cmp expected table

ln -s lens.csv link
expect_exit 2 "$PROGRAM" lens.csv -o link --det-bound 0 --focus-bound 0
expect_text lens.csv wide

expect_exit 2 "$PROGRAM" link -o lens.csv --det-bound 0 --focus-bound 0
expect_text lens.csv wide

ln lens.csv hard_link
expect_exit 2 "$PROGRAM" lens.csv -o hard_link --det-bound 0 --focus-bound 0
expect_text hard_link wide

for name in lens.csv link hard_link; do
  expect_exit 2 "$PROGRAM" lens.csv -o table --det-bound 0 --focus-bound 0 --errors $name
  expect_text err 'the list would overwrite the calibration file'
  expect_text $name wide,1,8
done

# The report goes to the file out, so the table can't.
expect_exit 2 "$PROGRAM" lens.csv -o /dev/stdout --det-bound 0 --focus-bound 0
expect_text err 'the table and the report would go to the same place'
cmp /dev/null out

expect_exit 3 "$PROGRAM" lens.csv -o missing/table --det-bound 0 --focus-bound 0
expect_text err 'no such file or folder'

mkdir folder
ln -s loop loop
for name in missing/list folder lens.csv/list loop /dev/full; do
  expect_exit 3 "$PROGRAM" lens.csv -o new --det-bound 0 --focus-bound 0 --errors $name
  expect_text err --errors
  cmp /dev/null out
  test ! -e new
done

bounds='--det-bound 0.001 --focus-bound 0.03'

# A limit on a file's size stands in for a full disk.
{ echo position,a,b,c,d; seq -f 'p%g,1,8,-0.03125,0.75' 1000; } > long.csv
expect_exit 0 "$PROGRAM" long.csv -o table.bin --errors errors.csv $bounds
cp table.bin old.bin
cp errors.csv old.csv
for name in /dev/fd/3 /dev/./fd/3 //dev/fd/3 /dev/stdin; do
  (ulimit -f 4; expect_exit 2 "$PROGRAM" long.csv -o $name $bounds 3<>table.bin <table.bin)
  cmp old.bin table.bin
done
(ulimit -f 4; expect_exit 2 "$PROGRAM" long.csv -o /dev/null --errors /dev/fd/3 $bounds 3<>errors.csv)
cmp old.csv errors.csv

# These run a command with its standard output sent to lens.csv.
appending() { "$@" >> lens.csv; }
overwriting() { "$@" 1<> lens.csv; }

cp lens.csv old_lens.csv
for way in appending overwriting; do
  expect_exit 2 $way "$PROGRAM" lens.csv -o table.bin $bounds
  expect_text err 'the report would go to the calibration file'
  cmp old_lens.csv lens.csv
  cmp old.bin table.bin
done

# The standard error is the table or the list. An empty file gets just the refusal of its name.
redirected() { eval "\"\$PROGRAM\" lens.csv $bounds $1"; }

expect_exit 2 redirected '-o /dev/stderr 2>empty >/dev/full'
echo "zoomtable: the table can't be saved whole under that name" | cmp - empty
expect_exit 2 redirected '-o missing/t --errors /dev/stderr 2>empty'
echo "zoomtable: --errors: the list can't be saved whole under that name" | cmp - empty

expect_exit 2 redirected '-o /dev/stderr 2>>table.bin >/dev/full'
cmp old.bin table.bin
expect_exit 3 redirected '-o table.bin --errors missing/e 2>>table.bin'
cmp old.bin table.bin

# The calibration may come from a pipe, and both files may be thrown away.
printf '%s\n' position,a,b,c,d 35mm,1.7,35.0,-0.02857142857142857,0.0 50mm,1.4,20.0,-0.02,0.4285714285714286 > two.csv
cat two.csv | expect_exit 0 "$PROGRAM" /dev/stdin -o table.bin --errors errors.csv $bounds
expect_text out 'Stored 2 of 2 positions.'
expect_exit 1 "$PROGRAM" two.csv -o /dev/null --errors /dev/null --det-bound 0.001 --focus-bound 0.01
expect_text out 'Stored 1 of 2 positions.'

expect_exit 0 "$PROGRAM" --help
expect_text out usage
