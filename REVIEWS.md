# Reviews

## 2027-01-09, at f6566a6

One small bug, and six things for the owner to decide. In the drawings below, `/` ends a line.

**Tried**
- 11,000 random drawings, from the smallest to the largest, with goblets, ledges, slurry and sizing.
  None crashed. In the 7,455 that were planned, the share, the fired size and wall, the grams to
  weigh out and `holds` were kept, the printed points gave the same plan, and the SVG was well formed.
- 1,200 everyday pots, played from the SVG at 500 moments each. Up to trimming, each band kept its
  clay to about 3%. Away from the axis, no hand was half a pixel over the clay. I looked at six
  pots in Chromium.
- The leans of 400 everyday pots, against their exact curves.
- Odd text (a byte order mark, CR LF, markup and control characters in a name, odd numbers), an empty
  file, a file cut short, links, pipes, a full disk, and the drawing as its own picture.
- Drawings of up to 20,001 points. The times were within README.md's. I didn't run its half-hour case.

**Bug (small): a lip that's 0.8° beyond the limit isn't flagged**
- Input: `wall 4 / shrink 12 / 0 40 / 30 40 / 60 40 / 90 40 / 98 44`, an everyday pot by README.md.
- Right answer: a flag at the rim, where the program's curve through these points leans out 45.8°.
  NOTES.md's rule 5 flags all that's beyond the limit, and excuses only half a degree on such a pot.
- It printed "No overhang beyond the limit of 45°." With `overhang 0`, it gives that lean as 44.9°.
- So does examples/mug.txt with `overhang 58`: its curve reaches 58.7°, and it has no flag. The most
  that I saw missed was 0.9° on an everyday pot, and 1.4° on a lip 3 mm tall.

**For the owner to decide,** worst first. All but the last follow from README.md or NOTES.md.
1. **The picture replaces another drawing.** `wheel mug.txt bowl.txt`, which is also what
   `wheel *.txt` means in a folder of two, overwrites bowl.txt with SVG and exits with 0. Should it
   refuse to replace a file that isn't a picture?
2. **A flat rim is much thinner than the plan says.** For the plate
   `wall 6 / shrink 12 / 0 80 / 5 80 corner / 22 112 corner / 24 140`, the fired Wall is 6.0, "where
   the wall is thinnest". But the rim is cut level, so its outer 28 mm taper from 2 mm to nothing,
   and the lump has clay for only that. Should there be a warning, or a rim as thick as the wall?
3. **Opening and shaping can thin the wall far more than a pull may,** with no warning.
   `wall 4 / shrink 12 / thinning 20 / 0 30 / 8 30 corner / 20 150` goes from 8.1 to 4.5 mm, or 44%,
   in "Finish the shape". With `wall 5 / shrink 12 / thinning 10 / 0 25 / 350 25`, "Widen the floor"
   narrows the clay from 74.8 to 56.8 mm and raises it from 119.5 to 195.3 mm: a pull in all but name.
4. **Sizing doesn't say why it skipped sizes.**
   `wall 5 / shrink 12 / holds 50 / 0 40 / 60 70 / 130 65 / 180 20 / 240 7 / 250 16` gives a 597 ml
   bottle, since the wall closes its neck at smaller sizes. A 1,328 g vase with a point every 0.1 mm
   is refused with `ball 1000` ("none makes a pot from 1,000 g"), since its points merge below 100%.
5. **Rounding close points to 0.1 mm makes overhangs.** A smooth vase with a point every 0.4 mm has
   no flag as drawn. Sized to 70% by `ball`, it has 48, such as "0.6 to 0.7 mm: leans out up to 48.9°".
6. **A long name is cut off** at the picture's right edge, after about 60 characters.

## 2027-01-09, at 2a1501a

A second look at the same code, where the review above didn't look. One small bug, and two more
things for the owner to decide. The findings above still stand.

**Tried**
- The floor as the SVG shows it after opening and after widening, in 400 everyday pots, half of them
  slender. The wall through shaping, in 16 pots, some with ribs, flanges and flat shoulders.
- 1,410 straight-sided pots against a ruler of my own, which works from the drawing and not from the
  planned clay. The finished clay agreed to about 0.1%. So did the capacity, but for its rounding.
- 12,000 drawings of extreme proportions: miniatures, needles, discs with a tiny mouth, very thick
  walls, and a floor 0.1 mm below the rim. None crashed. Each of the five that missed its tolerance
  was planned at the figure that its refusal gave. In 1,460 of the SVGs, all the timing was valid.
- Text in Chromium, in 287 pictures at 60 moments each. None overlapped, and only the long name that
  I put in as a check left the picture.
- Odd paths (a hard link, a dangling link, a 255-byte name, names that aren't UTF-8), 16 runs saving
  one picture at once, the plan and the picture read back as drawings, and other encodings.
- README.md's costliest cases, which kept to its times. The most detailed drawing took 49 seconds,
  and Chromium opened its 70 MB picture. Sizing deep ridges took 4.5 minutes with a 20 mm wall, and
  25 minutes with 200 mm. Smooth traced outlines of up to 6,001 points were sized within a second.

**Bug (small): a slender pot is shown opened too deep, and the plan doesn't say so**
- Input: `wall 5 / shrink 12 / foot 10 / floor 3 / 0 20 / 300 20`, a bud vase.
- Right answer: a floor of at least 13.3 mm in the picture, or a warning. The floor to leave is
  14.8 mm, and README.md says of the picture's floor, "If it gets under nine tenths of that figure,
  the plan says so."
- It printed only "Leave the floor 14.8 mm thick when you open it." But in "Open it", the finger goes
  down to a floor of 10.8 mm. The foot is later hollowed 11.4 mm deep, so a pupil who opens it as
  shown, and keeps that floor, cuts through. The picture's floor grows to 22.1 mm in "Widen the floor".
- It happens with the default foot and floor too, though less deep than the foot's hollow:
  `wall 6 / shrink 12 / 0 16 / 48 26 / 84 18 / 154 29 / 200 24` is opened to 9.1 mm, for 13.6.
  39 of my 400 pots were opened 12% or more too thin, with no warning. None was over 60 mm wide.
- The floor's ticket (71b7b10) asked for the warning only after "Widen the floor", and the program
  keeps to that. But the ticket's fault was a pupil who copies the opening and cuts through.

**For the owner to decide,** worst first. Both follow from README.md or NOTES.md.
1. **A pupil who leaves the floor as told can't reach the pulls' heights.** They're worked out for the
   picture's floor. examples/bowl.txt says to leave 14.9 mm, and to aim for a height of 139.5 mm in
   the last pull, at a width of 136.4 and a wall of 6.1. With that floor, the lump only reaches about
   116 mm, and going on to 139.5 thins the wall to about 4.9 mm, under the 5.2 that the shaped bowl
   needs. The plan says that the picture's floor is 10.0 mm, but not that the heights depend on it.
2. **A foot can be left solid without a word.** The goblet
   `wall 5 / shrink 12 / floor 70 / 0 40 / 3 38 corner / 5 5 corner / 60 5 / 85 30 / 150 38` stands on
   a foot 80 mm wide, but gets no hollow, since the stem begins at the foot's depth. The only sign is
   that "Hollow the foot" is missing. Should the plan say that it didn't make the foot as asked?
