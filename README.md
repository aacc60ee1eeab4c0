# Clay on the Wheel

Give it the side outline of a finished pot, its wall thickness and how much the clay shrinks. It
weighs the starting lump, and plans opening it, pulling up the wall, shaping it and trimming the
foot. It prints the plan, flags overhangs, and saves an animated SVG cutaway that shows the
fingertips, with colored bands that follow the clay.

    stet build -o out/wheel
    out/wheel examples/vase.txt vase.svg

Open vase.svg in a browser. It loops, and a viewer that can't animate shows the fired pot above a
row of stills. examples/ also has a bowl and a mug.

## The drawing

    name Tea bowl
    wall 4       # mm
    shrink 12    # percent

    # height radius, in mm, from the foot up to the rim
    0   25
    6   25  corner
    30  52
    70  60

All measurements are the fired pot's, with one decimal at most. The outline starts at height 0, and
each point is higher than the last. Points are joined by a smooth curve, except at a `corner`.
Heights go up to 2000, and radii from 2 to 2000.

| Setting | Meaning | Range | Default |
|-|-|-|-|
| `wall` | Thickness, square to the surface | 0.5 to 2000 mm | required |
| `shrink` | Share of each length lost from wet to fired | 0 to 50% | required |
| `floor` | Thickness of the floor | 0.5 to 2000 mm | the wall's |
| `foot` | Depth of the hollow under the floor | 0 to 2000 mm | the wall's |
| `thinning` | The most that one pull may thin the wall | 1 to 90%, whole | 30 |
| `overhang` | The most that the outline may lean from upright | 0 to 90°, whole | 45 |
| `tolerance` | How far the fired pot may be from the drawing | 0.1 to 2000 mm | 0.5 |
| `name` | The title | the rest of its line | Untitled pot |

It exits with 0 when the pot is planned, even with overhangs, with 1 if the drawing has a mistake or
can't be made, and with 2 for a wrong command line or a file that can't be read or written.

## What you can rely on

Clay is counted in whole units of 1 mm³, wet.

**Proved**
- At every stage of the plan and in every frame, the clay in the pot plus the trimmings is exactly
  the lump, and neither is negative. From one stage to the next, only trimming changes how much
  clay a slice of the pot has.
- No pull leaves any level of the wall thinner by more than the allowed share.
- With the same outline, shrinkage and share, a thinner wall never gets fewer pulls.

**Checked on every run**
- The fired outline, worked out afresh from the clay, is within the tolerance of the drawing. If it
  isn't, the pot is refused. The measure itself is only tested, against a slow and plain one.

**Only tested**
- Reading the drawing, the curve through its points, the wall's final thickness, and the geometry
  that turns units of clay into heights.
- That the overhang flags cover just the parts beyond the limit. Picking them out of a list of
  angles is proved, but measuring the angles isn't.
- The printed figures and the picture. The tests read the SVG of six pots back: its shapes hold the
  stated clay to within 0.2% in every frame before the firing, and each band holds its own to within
  3% between frames, until the trimming.

The plan is geometry. It doesn't know whether a given clay would slump.
