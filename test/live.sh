#!/bin/sh
# Pipes scans with huge headers into the built program, $PROGRAM, and keeps the pipe open.
set -eu

# Lot 270108 at 10 pixels a module, with 20% spread.
row() {
  echo 99 22 18 12 28 22 8 12 38 22 28 12 18 12 8 22 38 12 8 42 18 \
    12 8 22 38 12 38 22 8 22 8 12 38 22 18 12 28 32 99 |
    awk '{ for (i = 1; i <= NF; i++) for (n = 0; n < $i; n++) printf (i % 2 ? "~" : "#") }'
}

# Each of these writes $1 bytes of what may come before a header's width.
one_comment() { printf '#'; head -c $(($1 - 1)) /dev/zero | tr '\0' x; }
many_comments() { yes '# x' | head -c "$1"; }
spaces() { head -c "$1" /dev/zero | tr '\0' ' '; }

# Sends $2 bytes of padding $1, and a moment later the rest of the scan. It then waits for the
# warning, and only ends the input once it has come or 30 seconds have passed.
send() {
  printf 'P5\n'
  "$1" "$2"
  sleep 0.3
  printf '\n# bottle B1\n950 2\n255\n%s%s' "$(row)" "$(row)"
  for _ in $(seq 300); do
    if grep -q 'spreading: 20.0% on bottles B1 to B1' err; then : > warned; return; fi
    sleep 0.1
  done
}

# Takes the padding, its size, and then any file to read in place of standard input.
check() {
  padding=$1 size=$2
  shift 2
  rm -f warned
  : > err
  code=0
  send "$padding" "$size" | timeout 60 "$PROGRAM" read --period 1 "$@" > out 2> err || code=$?
  [ -e warned ] || { echo "no warning while the pipe was open, after $size bytes of $padding"; exit 1; }
  [ "$code" = 1 ] || { echo "expected exit code 1, but got $code: $(cat err)"; exit 1; }
  grep -qxF '  270108  1' out
}

check one_comment 4987
check one_comment 4987 /dev/stdin
(export STET_CORES=1; check one_comment 4987)

# These take a second or two. They'd take minutes if a header were parsed again after each read.
for padding in one_comment many_comments spaces; do check $padding 200000000; done
check one_comment 200000000 /dev/stdin
