# Reviews

## 2027-01-09, at f6566a6

One small bug, and six things for the owner to decide. In the drawings below, `/` ends a line.

**Tried**
- 11,000 random drawings, from the smallest to the largest, with goblets, ledges, slurry and sizing.
  None crashed. In the 7,455 that were planned, the share, the fired size and wall, the grams to
  weigh out and `holds` were kept, the printed points gave the same plan, and the SVG was well formed.
- 1,200 everyday pots, played from the SVG at 500 moments each. Up to trimming, each band kept its
  clay to about 3%. Away from the axis, no hand was half a pixel over the clay. I looked at six
  pots in Chromium.
- The leans of 400 everyday pots, against their exact curves.
- Odd text (a byte order mark, CR LF, markup and control characters in a name, odd numbers), an empty
  file, a file cut short, links, pipes, a full disk, and the drawing as its own picture.
- Drawings of up to 20,001 points. The times were within README.md's. I didn't run its half-hour case.

**Bug (small): a lip that's 0.8° beyond the limit isn't flagged**
- Input: `wall 4 / shrink 12 / 0 40 / 30 40 / 60 40 / 90 40 / 98 44`, an everyday pot by README.md.
- Right answer: a flag at the rim, where the program's curve through these points leans out 45.8°.
  NOTES.md's rule 5 flags all that's beyond the limit, and excuses only half a degree on such a pot.
- It printed "No overhang beyond the limit of 45°." With `overhang 0`, it gives that lean as 44.9°.
- So does examples/mug.txt with `overhang 58`: its curve reaches 58.7°, and it has no flag. The most
  that I saw missed was 0.9° on an everyday pot, and 1.4° on a lip 3 mm tall.

**For the owner to decide,** worst first. All but the last follow from README.md or NOTES.md.
1. **The picture replaces another drawing.** `wheel mug.txt bowl.txt`, which is also what
   `wheel *.txt` means in a folder of two, overwrites bowl.txt with SVG and exits with 0. Should it
   refuse to replace a file that isn't a picture?
2. **A flat rim is much thinner than the plan says.** For the plate
   `wall 6 / shrink 12 / 0 80 / 5 80 corner / 22 112 corner / 24 140`, the fired Wall is 6.0, "where
   the wall is thinnest". But the rim is cut level, so its outer 28 mm taper from 2 mm to nothing,
   and the lump has clay for only that. Should there be a warning, or a rim as thick as the wall?
3. **Opening and shaping can thin the wall far more than a pull may,** with no warning.
   `wall 4 / shrink 12 / thinning 20 / 0 30 / 8 30 corner / 20 150` goes from 8.1 to 4.5 mm, or 44%,
   in "Finish the shape". With `wall 5 / shrink 12 / thinning 10 / 0 25 / 350 25`, "Widen the floor"
   narrows the clay from 74.8 to 56.8 mm and raises it from 119.5 to 195.3 mm: a pull in all but name.
4. **Sizing doesn't say why it skipped sizes.**
   `wall 5 / shrink 12 / holds 50 / 0 40 / 60 70 / 130 65 / 180 20 / 240 7 / 250 16` gives a 597 ml
   bottle, since the wall closes its neck at smaller sizes. A 1,328 g vase with a point every 0.1 mm
   is refused with `ball 1000` ("none makes a pot from 1,000 g"), since its points merge below 100%.
5. **Rounding close points to 0.1 mm makes overhangs.** A smooth vase with a point every 0.4 mm has
   no flag as drawn. Sized to 70% by `ball`, it has 48, such as "0.6 to 0.7 mm: leans out up to 48.9°".
6. **A long name is cut off** at the picture's right edge, after about 60 characters.
