# Notes

## Open questions about the spec
None.

## Rules that must always hold
1. The clay in the pot plus the trimmings is always exactly the starting lump, in whole units.
   What's trimmed off never goes back.
2. No pull thins any part of the wall by more than the share I allowed, at any moment, measured
   square to the surface.
3. If I ask for the same pot with a thinner wall, I never get fewer pulls.
4. After shrinking, the pot's outline matches my drawing within the tolerance.
5. Every part of my smooth curve that leans beyond my limit is flagged, and nothing else is.
6. The picture doesn't cheat: whenever I can see the pot, it holds the clay that the numbers say,
   and each colored band keeps its own clay until it's trimmed.
7. The thickness that I'm told to leave shrinks to my drawing's floor plus its foot. If the picture
   opens or widens the floor to under nine tenths of that, the plan says so.
8. Hands reach the clay from the open air.
9. The fired pot never holds less than the plan says, or than I asked it to.
10. What I'm told to weigh out, less its slurry, is never lighter than the lump, and one gram less
    would be. A sized pot never needs more clay than my ball, counting its slurry.
11. Drawing the printed points, without `ball` or `holds`, gives the same stages and flags.
12. No file is replaced, unless it's empty or a picture.

## Other rules that a user would notice

### Throwing
- The lump includes a skirt around the lowest sixth of the wall, and the clay in the foot's hollow.
  Both become trimmings.
- The picture's floors are measured at the end of a stage. They're compared with each other, and
  with the floor to leave, before rounding.
- A pot gets the fewest pulls that the share allows. The last leaves the wall a little thick for
  shaping to stretch, but never by more than one pull's share over the drawn thickness.
- The wall is an upright cylinder while it's pulled. It swells outward under the fingers, but only
  by as much as it has yet to lose in that pull.
- A pull's height with the full floor is that of an upright cylinder made of the whole lump, with
  the pull's width and wall and the floor to leave, all before rounding. In the caption, its row
  follows "Aim for a height of".
- In shaping, the wall above the fingers is carried in or out with the part that they're moving.

### Weights and sizes
- All the slurry is gone before the lump is centered. It's no part of the lump or the trimmings, and
  isn't drawn. The picture only gives the grams to weigh out, in the caption of "Center the lump".
- What's left of a ball is the ball less the grams to weigh out. With no slurry, it's the ball less
  the lump's printed weight.
- The capacity, and the rim and depth for a gauge, are measured from the planned clay. The foot's
  hollow isn't counted.
- With both `ball` and `holds`, if no size holds enough, it's the capacity that wasn't met.

### Overhangs
- The foot is judged like the rest. A lean of exactly the limit isn't flagged, so a flag ends where
  the curve comes back to it, even at one point. A flag goes on round a corner, if the curve is
  beyond the limit on the same side both before and after. A very short one may print as "98.0 to
  98.0 mm", and is marked by a dot.
- The picture marks every overhang, in shaping and in firing. It lists four and counts the rest.
- No text in the picture overlaps, and no line covers an overhang's number. A listed overhang's
  number moves left to clear an earlier one. Any other is left out if its place is taken, and its
  mark stays. A number is on top of the marks and the waterline, so it may hide a very short mark.

### The rest of the picture
- The pot fades out and in as it's turned over for trimming, and as it's turned back.
- A chuck is a collar under the shoulder, and stops short of the tool. Where the tool works too near
  the wheel for a collar, it's a post that goes through the mouth to the floor. The trimmed pot's
  still shows it too.
- A fingertip rests against the clay. In a hollow that's too narrow for it, the finger stays upright
  on the axis. Elsewhere, a finger or the tool is turned just far enough to clear the clay. If the
  inner finger then meets the far wall, it ends there.
- The tool stays above the wheel head, however flat the pot. It cuts the foot's hollow to its full
  depth from the axis outward. It rests in the hollow's mouth until that's wide enough, and stays
  there if it never is.
- With no headroom the waterline is at the rim, and for 0 ml there's none.
- The pulls have four stills at most. One that stands for several names the first and the last, as
  in "Pulls 1–2", and shows the last.
- In a pot of over 800 slices, ridges that are too fine to see are drawn as a plain wall with the
  same clay. The plan and its checks keep them.

### Files
- A file that's in the picture's way is judged before the drawing is read, and again just before
  the save. A link is judged by the file that it leads to. A file that can't be read is left alone,
  unless it's empty.
- /dev/stdout, /dev/stderr, /dev/fd/1 and /dev/fd/2 count as devices, even if the shell has sent
  them to a file. The picture is added to it.
