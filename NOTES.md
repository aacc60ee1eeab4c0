# Notes

## Open questions about the spec
None.

## Rules that must always hold
1. The clay in the pot plus the trimmings is always exactly the starting lump, in whole units.
   What's trimmed off never goes back.
2. No pull thins any part of the wall by more than the share I allowed, at any moment, measured
   square to the surface.
3. If I ask for the same pot with a thinner wall, I never get fewer pulls.
4. After shrinking, the pot's outline matches my drawing within the tolerance.
5. Every part of my smooth curve that leans beyond my limit is flagged, and nothing else is.
6. The picture doesn't cheat: what it shows holds as much clay as the numbers say, and each colored
   band keeps its own clay until it's trimmed.
7. The thickness that I'm told to leave shrinks to my drawing's floor plus its foot.
8. Whenever I can see the pot, it holds the clay that the numbers say.
9. Hands reach the clay from the open air.
10. A sized pot never needs more clay than my ball, counting its slurry, or holds less than I asked.
11. The fired pot never holds less than the plan says.
12. Drawing the printed points, without `ball` or `holds`, gives the same stages and flags.
13. What I'm told to weigh out, less its slurry, is never lighter than the lump, and one gram less
    would be.
14. No file is replaced, unless it's empty or a picture.
15. If the picture opens or widens the floor to under nine tenths of what I'm told to leave, the
    plan says so.

## Other rules that a user would notice
- A drawing is a list of points, with the fired pot's measurements. Pictures aren't traced.
- The share and the tolerance are settings with defaults.
- A shoulder that leans in is flagged, like a wall that leans out.
- No pot is refused for its wall's accuracy. The tolerance is for the outline, and whole units can
  take a little from a very slight wall, so one of 0.5 mm may print as 0.4.
- No pot is refused for its detail.
- The share binds pulls only. A flat dish's wall thickens as it's roughed out, and then loses 40% in
  one pass.
- The wall is an upright cylinder while it's pulled, and flares in two shaping passes afterward.
- In shaping, the wall above the fingers is carried in or out with the part that they're moving.
- The wall swells outward under the fingers, but only by as much as it has yet to lose in that pull.
- The picture's floors are compared with each other, and with the floor to leave, before rounding.
  They're measured at the end of a stage.
- A pull's height with the full floor is that of an upright cylinder made of the whole lump, with
  the pull's width and wall and the floor to leave, all before rounding. In the caption, its row
  follows "Aim for a height of".
- A pot gets the fewest pulls that the share allows, and they thin the wall about equally.
- The last pull leaves the wall a little thick for shaping to stretch, but never by more than one
  pull's share over the drawn thickness.
- The lump includes a skirt around the lowest sixth of the wall, and the clay in the foot's hollow.
  Both become trimmings.
- All the slurry is gone before the lump is centered. It's no part of the lump or the trimmings, and
  isn't drawn. The picture only gives the grams to weigh out, in the caption of "Center the lump".
- `ball` is the clay before any is lost as slurry. So with `slurry`, a ball may make a smaller pot,
  or be refused as too light.
- What's left of a ball is the ball less the grams to weigh out. With no slurry, it's the ball less
  the lump's printed weight.
- The lump's weight in grams assumes 1.9 g/cm³.
- The pot is trimmed upside down. It fades out and in as it's turned over, and as it's turned back.
- A pot whose drawn rim is under half its width is trimmed in a chuck, which its still shows too.
  The chuck is a collar under the shoulder, and stops short of the tool. Where the tool works too
  near the wheel for a collar, the chuck is a post that goes through the mouth to the floor.
- The capacity, and the rim and depth for a gauge, are measured from the planned clay. The foot's
  hollow isn't counted.
- A size is skipped for any reason that a drawing is refused, including a closed neck and a missed
  tolerance. So the pot may hold much more than was asked, or leave much of the ball.
- With both `ball` and `holds`, if no size holds enough, it's the capacity that wasn't met.
- The rim is cut level, so a wall that flares widely ends in a sharp edge.
- A pot is refused if its wall would close it anywhere above the floor. For a solid stem, make the
  floor as thick as the stem is tall.
- A flag runs from where the smooth curve passes the limit to where it comes back or ends, and gives
  the steepest lean there. It goes on round a corner, if the curve is beyond the limit on the same
  side both before and after. A very short one may print as "98.0 to 98.0 mm", and is marked by a
  dot. If the curve comes back to exactly the limit, even at one point, the flag ends there.
- A lean of exactly the limit isn't flagged. Leans are rounded up to a tenth of a degree, and the
  foot is judged like the rest. A flag's heights are the drawing's.
- The pulls have four stills at most. One that stands for several names the first and the last, as
  in "Pulls 1–2", and shows the last.
- The picture lists four overhangs and counts the rest. It marks them all, as the printed plan does,
  in shaping and in firing.
- No text in the picture overlaps. A listed overhang's number moves left to clear an earlier one.
  Any other is left out if its place is taken, and its mark stays.
- No overhang's mark covers a number, and nor does the level's line. Where a number meets a mark,
  the number is on top, so it may stand in the place of a very short one.
- Once the pot has shrunk, a line marks the level below the headroom, with its ml beside the pot.
  With no headroom it's at the rim, and for 0 ml there's no line.
- In a pot of over 800 slices, the picture draws ridges that are too fine to see as a plain wall
  with the same clay. The plan and its checks keep them.
- A fingertip rests against the clay. In a hollow that's too narrow for it, the finger stays upright
  on the axis, and covers the clay.
- Elsewhere, a finger or the tool is turned just far enough to clear the clay. If the inner finger
  then meets the far wall, it ends there.
- The tool stays above the wheel head, however flat the pot.
- The foot's hollow is cut to its full depth from the axis outward. The tool rests in its mouth
  until it's wide enough, and stays there if it never is.
- A refused drawing writes nothing.
- A file that's in the picture's way is judged before the drawing is read, and again just before
  the save. A link is judged by the file that it leads to. A file that can't be read is left alone,
  unless it's empty.
- /dev/stdout, /dev/stderr, /dev/fd/1 and /dev/fd/2 count as devices, even if the shell has sent
  them to a file. The picture is added to it.
