#!/bin/sh
# Runs the built program, $PROGRAM, as a gate on a long line and on real pipes.
set -eu

# Takes an exit code, and then the gate's arguments.
gate_ends_with() {
  wanted=$1 code=0
  shift
  timeout 60 "$PROGRAM" gate "$@" 2> err || code=$?
  [ "$code" = "$wanted" ] || { echo "expected exit code $wanted, but got $code: $(cat err)" >&2; exit 1; }
}

# The recipe in README.md.
bottles_in_lot() {
  awk -v lot="$1" '$0 != "stop" {
    name = substr($0, length($1 $2 $3) + 4)
    is_in[name] = $1 == "pass" && $3 == lot
  } END { for (name in is_in) if (is_in[name]) print name }' gate.log | sort
}

# The example in README.md.
"$PROGRAM" sample | gate_ends_with 1 --lot 270106 --lot 270107 --stop-after 3 > gate.log
cat > expected <<'END'
pass accepted 270107 B0199
reject unreadable - B0200
reject wrong-lot 270108 B0201
reject wrong-lot 270108 B0202
stop
END
sed -n 199,203p gate.log | diff expected -
[ "$(bottles_in_lot 270107 | wc -l)" = 98 ]

# README.md's misprint. The report and the recipe both find its bottles in their true lot.
"$PROGRAM" sample > line.pgm
"$PROGRAM" read --misprint 270108=270107 line.pgm 2> err | sed -n '/^Bottles by lot/,/^$/p' > out
printf '%s\n' 'Bottles by lot' '  270106   99' '  270107  197' '' | diff - out
gate_ends_with 1 --misprint 270108=270107 line.pgm > gate.log
[ "$(bottles_in_lot 270107 | wc -l)" = 197 ]
[ -z "$(bottles_in_lot 270108)" ]

# The recipe keeps names whole, gives each once, and leaves out a bottle that was recalled.
printf '%s\n' 'reject unreadable - a  b' stop 'pass accepted 000031 a  b' 'pass accepted 000031 c' \
  'pass accepted 000031 a  b' 'pass accepted 000032 d' 'recall inspection 000031,000032 c' > gate.log
[ "$(bottles_in_lot 000031)" = 'a  b' ]

# A long line gets a line for each scan, in order, from a file or a pipe. It agrees with the report.
"$PROGRAM" sample --bottles 20000 --spread 0 > shift.pgm
gate_ends_with 1 --lot 270107 shift.pgm > gate.log
cat shift.pgm | gate_ends_with 1 --lot 270107 > out
cmp gate.log out
seq -f 'B%04g' 20000 > names
cut -d ' ' -f 4 gate.log | cmp - names
"$PROGRAM" read --lot 270107 shift.pgm | tr -d , > report
grep -qxF "  270107  $(bottles_in_lot 270107 | wc -l)" report
grep -q " $(grep -c wrong-lot gate.log) in a wrong lot$" report
sed -n '/^Bottles in a wrong lot/,/^$/p' report | awk '/reads as/ { print $1 }' > listed
awk '$2 == "wrong-lot" { print $4 }' gate.log | cmp - listed

# Damage far into a file ends the lines just there, though other cores had read past it.
{ cat shift.pgm; printf x; cat shift.pgm; } > damaged.pgm
gate_ends_with 2 --lot 270107 damaged.pgm > out
cmp gate.log out

# Each line comes before the next scan is sent, even after a scan that's too large to hold. Once
# nobody reads the lines, the gate ends with its input still open.
blank_scan() { printf 'P5 #bottle B%s\n%s 1 255 ' "$1" "$1"; head -c "$1" /dev/zero; }
mkfifo scans lines
converse() {
  exec 4< lines 3> scans
  for width in 1 640 2000000 5; do
    blank_scan $width >&3
    [ "$(timeout 30 head -n 1 <&4)" = "reject unreadable - B$width" ]
  done

  exec 4<&-
  blank_scan 1 >&3
  wait $!
  exec 3>&-
}

for cores in 1 4; do
  export STET_CORES=$cores
  gate_ends_with 3 > lines < scans &
  converse
  gate_ends_with 3 scans shift.pgm > lines &
  converse
done
