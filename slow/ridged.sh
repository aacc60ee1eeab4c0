#!/bin/sh
# Like test/largest.sh, but every point is the tip of a deep ridge, which is the most work that a
# drawing can ask for. It needs about 7 GB. Run it in an empty folder, with the program in PROGRAM.
set -eu

awk 'BEGIN {
  print "wall 0.5\nshrink 50\nthinning 1\ntolerance 0.1"
  for (i = 0; i <= 20000; i++) printf "%.1f %d\n", i / 10, 2000 - i % 2 * 1900
}' > ridged.txt

"$PROGRAM" ridged.txt ridged.svg > out
grep -q '^Warning: 20,000 overhangs' out
[ "$(tail -n 1 ridged.svg)" = '</svg>' ]
