#!/bin/sh
# Runs long lines and oversized scans through the built program, $PROGRAM.
set -eu

# Reads files or standard input, with something that needs attention, into the files out and err.
read_scans() {
  code=0
  "$PROGRAM" read "$@" > out 2> err || code=$?
  [ "$code" = 1 ] || { echo "expected exit code 1, but got $code: $(cat err)"; exit 1; }
}

expect_line() {
  grep -qxF -- "$2" "$1" || { echo "expected '$2' in $1, but got: $(head "$1")"; exit 1; }
}

# The example in README.md.
"$PROGRAM" sample | read_scans
expect_line out '300 bottles: 296 accepted, 3 unreadable, 1 for inspection'
expect_line err 'lotcode: warning: the bars are spreading: 12.6% on bottles B0153 to B0203'

# In a long run of clean print, only the bottles that the sample spoils are held back.
"$PROGRAM" sample --bottles 20000 --spread 0 > shift.pgm
read_scans < shift.pgm
[ ! -s err ]
[ "$(grep -c '^  [0-9]' out)" = 3 ]
[ "$(tr -d , < out | awk '/^  [0-9]/ { n += $2 } /valid code|reads as/ { n++ } END { print n }')" = 20000 ]
[ "$(grep -c 'valid code' out)" = 200 ]
[ "$(grep -c '^  B[0-9]*00  *no row' out)" = 200 ]
[ -z "$(grep 'reads as' out | grep -v '^  B[0-9]*50 ')" ]

# Sending all of it twice changes nothing.
mv out once
cat shift.pgm shift.pgm | read_scans
diff once out

# Nor does giving it as files and a pipe together.
cat shift.pgm | read_scans shift.pgm /dev/stdin shift.pgm
diff once out

# Damage far into a file is reported with its scan's number, though other cores had read past it.
{ cat shift.pgm; printf x; cat shift.pgm; } > damaged.pgm
if "$PROGRAM" read damaged.pgm > out 2> err; then exit 1; fi
[ ! -s out ]
expect_line err 'lotcode: damaged.pgm: scan 20001: expected a binary PGM picture, which begins with P5; the scan before it, of bottle B20000, may have been cut short'

for size in '20000000 1' '1 2000000'; do
  { printf 'P5\n# bottle odd\n%s\n255\n' "$size"; yes | head -c $((${size% *} * ${size#* })); } | read_scans
  expect_line out '  odd  no row has a valid code'
done

# A scan that's too large to hold counts toward the number of a damaged one after it.
if { printf 'P5\n# bottle odd\n1 2000000\n255\n'; yes | head -c 2000001; } | "$PROGRAM" read 2> err; then exit 1; fi
expect_line err 'lotcode: standard input: scan 2: expected a binary PGM picture, which begins with P5; the scan before it, of bottle odd, may have been cut short'

# A damaged name is refused, and can't swamp the list of unreadable bottles.
printf 'P5 #bottle %s\n1 1 255 x' $(seq 4000) "$(head -c 100000 /dev/zero | tr '\0' x)" > named.pgm
code=0
"$PROGRAM" read named.pgm > out 2> err || code=$?
[ "$code" = 2 ]
[ ! -s out ]
expect_line err "lotcode: named.pgm: scan 4001: the bottle's name is over 200 bytes"
