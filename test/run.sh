#!/bin/sh
# Gives the built program, $PROGRAM, a label that's drawn by hand from the table in README.md.
set -eu

# Lot 270108, whose check symbol is 2. A # is a dark byte, and a ~ is a light one.
row() {
  printf %s '~~~~~~~~~~' '##~~#~~~' '##~#~~~~' '##~~~#~~' '#~##~~~~' '#~####~~' '#~##~~~~' \
    '#~~~~##~' '##~#~~~~' '##~~#~~~' '###' '~~~~~~~~~~'
}

{ printf 'P5\n# bottle by-hand\n95 2\n255\n'; row; row; } > label.pgm
cat > expected <<'END'
1 bottle: 1 accepted, 0 unreadable, 0 for inspection

Bottles by lot
  270108  1

Ink spread, as a share of the narrowest bar (limit 10%)
  by-hand to by-hand  0.0%
END

"$PROGRAM" read label.pgm > out
diff expected out

cat label.pgm label.pgm | "$PROGRAM" read > out
diff expected out

# Two good rows are enough however wide they are. From a pipe, the widest are read as they arrive.
for width in 9000 600000; do
  wide_row() { row; head -c $((width - 95)) /dev/zero | tr '\0' '~'; }
  { printf 'P5\n# bottle by-hand\n%s 2\n255\n' "$width"; wide_row; wide_row; } > wide.pgm
  "$PROGRAM" read wide.pgm > out
  diff expected out

  cat wide.pgm | "$PROGRAM" read > out
  diff expected out
done
