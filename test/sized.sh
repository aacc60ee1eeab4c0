#!/bin/sh
# Times the sizing of an everyday drawing, and sizes a very detailed one.
set -eu

# This has long curves and the gentlest pulls, and it's only met after most sizes have been tried.
printf 'wall 3\nshrink 50\nthinning 1\ntolerance 0.1\nball 3000\n' > everyday.txt
printf '0 120\n70 15\n140 120\n210 15\n280 120\n' >> everyday.txt
timeout 2 "$PROGRAM" everyday.txt everyday.svg > out
grep -q '^Sized to [0-9][0-9]% of the drawing, which leaves' out

# No drawing with more points than this can be made at every size from 100% to 400%.
awk 'BEGIN {
  print "wall 0.5\nshrink 50\nthinning 1\ntolerance 0.1\nball 200000"
  for (i = 0; i <= 5000; i++) printf "%.1f %.1f\n", i / 10, 375 + 125 * sin(i / 750)
}' > detailed.txt

"$PROGRAM" detailed.txt detailed.svg > out
grep -q '^Sized to 1[0-9][0-9]% of the drawing, which leaves' out
[ "$(sed '1,/^The points at this size:$/d' out | wc -l)" -eq 5001 ]
[ "$(tail -n 1 detailed.svg)" = '</svg>' ]
