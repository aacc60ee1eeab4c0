# Notes

## Open questions about the spec
- **How does the teacher draw?** The spec doesn't say. Here a drawing is a text file of points, as
  read off graph paper. Pictures aren't traced.
- **Are the measurements wet or fired?** They're taken to be the fired pot's, the wall included, and
  shrinkage is the share of each length that's lost from wet to fired.
- **Who states the allowed share and the tolerance?** The teacher may, and each has a default.
- **Is a shoulder that leans in an overhang?** It hangs over the hollow, so it's flagged too.
- **How near must the wall be to its drawn thickness?** The spec's tolerance is for the outline. The
  wall is kept within a tenth, and no pot is refused for it. Whole units can take a little more from
  a very slight one, so a 0.5 mm wall may print as 0.4.
- **Does the allowed share apply to shaping?** Here it's only for pulls. A flat dish's wall thickens
  as it's roughed out, and then loses 40% in one pass. A wall with folds finer than its own
  thickness can be pinched to a third or less for a moment. Otherwise, shaping could take more
  passes.
- **Should the floor be opened to its final thickness?** Here it keeps its clay, so it's thin under
  a wide cylinder and thickens in shaping. A wide bowl's, on a small foot, starts at about a third.
  Otherwise, clay would have to pass between the floor and the wall.
- **Must the whole finger clear the clay?** The spec only asks for fingertips. Under a shoulder or a
  wide flare, the rest of a finger may be drawn across the wall. Otherwise, it could be cut short.
- **May the pot look flattened as it's turned over?** For 0.8 s each way it's seen foreshortened,
  down to a line, though its clay is the same. Otherwise, it could fade out and in, or stay upright.
- **Should a very detailed drawing be refused?** None is. The worst, which has 20,000 deep ridges
  and pulls of 1%, takes about half a minute and 7 GB, and its picture is 76 MB.

## Rules that must always hold
1. The clay in the pot plus the trimmings is always exactly the starting lump, in whole units.
   What's trimmed off never goes back.
2. No pull thins any part of the wall by more than the share I allowed, at any moment, measured
   square to the surface.
3. If I ask for the same pot with a thinner wall, I never get fewer pulls.
4. After shrinking, the pot's outline matches my drawing within the tolerance.
5. Every part of my drawing that leans beyond my limit is flagged, and nothing else is.
6. The picture doesn't cheat: what it shows holds as much clay as the numbers say, and each colored
   band keeps its own clay until it's trimmed.

## Other rules that a user would notice
- The wall is an upright cylinder while it's pulled, and flares in two shaping passes afterward.
- In shaping, the wall above the fingers is carried in or out with the part that they're moving.
- The wall swells outward under the fingers, but only by as much as it has yet to lose in that pull.
- A pot gets the fewest pulls that the share allows, and they thin the wall about equally.
- The last pull leaves the wall a little thick for shaping to stretch, but never by more than one
  pull's share over the drawn thickness.
- The lump includes a skirt around the lowest sixth of the wall, and the clay in the foot's hollow.
  Both become trimmings. Nothing is allowed for slurry.
- The lump's weight in grams assumes 1.9 g/cm³.
- The rim is cut level, so a wall that flares widely ends in a sharp edge.
- A foot that's too narrow for a hollow is left solid.
- A pot is refused if its wall would close it anywhere above the floor. For a solid stem, make the
  floor as thick as the stem is tall.
- Leans are those of the short lines that stand for the curve, which may be half a degree less steep
  on an everyday pot.
- A lean of exactly the limit isn't flagged. Leans are rounded up to a tenth of a degree, and the
  foot is judged like the rest. A flag's heights are the drawing's.
- The picture lists four overhangs and counts the rest. It marks them all, as the printed plan does.
- In a pot of over 800 slices, the picture draws ridges that are too fine to see as a plain wall
  with the same clay. The plan and its checks keep them.
- A fingertip rests against the clay. In a hollow that's too narrow for it, it stays on the axis.
- The picture replaces any file of its name, except the drawing. A refused drawing writes nothing.
