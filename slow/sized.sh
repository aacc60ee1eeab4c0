#!/bin/sh
# Tries every size of a drawing with 5,000 deep ridges, which takes about two minutes. Run it in an
# empty folder, with the program in PROGRAM.
set -eu

awk 'BEGIN {
  print "wall 0.5\nshrink 50\nthinning 1\ntolerance 0.1\nball 1"
  for (i = 0; i <= 5000; i++) printf "%.1f %d\n", i / 10, 500 - i % 2 * 475
}' > ridged.txt

code=0
"$PROGRAM" ridged.txt ridged.svg 2> err || code=$?
[ "$code" = 1 ]
grep -q 'no size from 25% to 400%' err
[ ! -e ridged.svg ]
