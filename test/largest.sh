#!/bin/sh
# Plans the tallest and widest pot, with the most points, the thinnest wall and the gentlest pulls.
set -eu

awk 'BEGIN {
  print "wall 0.5\nshrink 50\nthinning 1\ntolerance 0.1\nslurry 50"
  for (i = 0; i <= 20000; i++) printf "%.1f %.1f\n", i / 10, 1500 + 500 * sin(i / 3000)
}' > largest.txt

"$PROGRAM" largest.txt largest.svg > out
grep -q '^2000.0 mm tall and 4000.0 mm wide' out
grams=$(sed -n 's/^Weigh out \(.*\) g, to allow 50% for slurry\.$/\1/p' out)
units=$(sed -n 's/^Start with \([0-9,]*\) units.*/\1/p' out | tr -d ,)
[ "$(echo "$grams" | tr -d ,)" -eq $(((19 * units + 4999) / 5000)) ]
grep -qF ">$grams g<" largest.svg
grep -q '^Pull 696 of 696 ' out
[ "$(tail -n 1 largest.svg)" = '</svg>' ]
[ "$(wc -c < largest.svg)" -lt 100000000 ]
