# Notes

## Open questions about the spec
- **How does the teacher draw?** The spec doesn't say. Here a drawing is a text file of points, as
  read off graph paper. Pictures aren't traced.
- **Are the measurements wet or fired?** They're taken to be the fired pot's, the wall included, and
  shrinkage is the share of each length that's lost from wet to fired.
- **Who states the allowed share and the tolerance?** The teacher may, and each has a default.
- **Is a shoulder that leans in an overhang?** It hangs over the hollow, so it's flagged too.

## Rules that must always hold
1. The clay in the pot plus the trimmings is always exactly the starting lump, in whole units.
2. No pull thins any part of the wall by more than the share I allowed.
3. If I ask for the same pot with a thinner wall, I never get fewer pulls.
4. After shrinking, the pot's outline matches my drawing within the tolerance.
5. Every part of my drawing that leans beyond my limit is flagged, and nothing else is.
6. The picture doesn't cheat: what it shows holds as much clay as the numbers say, and each colored
   band keeps its own clay until it's trimmed.
