# Clay on the Wheel

Give it the side outline of a finished pot, its wall thickness and how much the clay shrinks. It
weighs the starting lump, and plans opening it, pulling up the wall, shaping it and trimming the
foot. It prints the plan, flags overhangs, and saves an animated SVG cutaway that shows the
fingertips, with colored bands that follow the clay. It can also size the pot to a ball of clay, or
to what it must hold.

    stet build -o out/wheel
    out/wheel examples/vase.txt vase.svg

Open vase.svg in a browser. It loops, and a viewer that can't animate shows the fired pot above a
row of stills. examples/ also has a bowl and a mug.

The picture only replaces a file that's empty or begins with `<svg`, whatever its name. Any other
is left alone, and no plan is printed.

## The drawing

    name Tea bowl
    wall 4       # mm
    shrink 12    # percent

    # height radius, in mm, from the foot up to the rim
    0   25
    6   25  corner
    30  52
    70  60

All measurements are the fired pot's, with one decimal at most. The outline starts at height 0, and
each point is higher than the last. Points are joined by a smooth curve, except at a `corner`.
Heights go up to 2000, and radii from 2 to 2000.

| Setting | Meaning | Range | Default |
|-|-|-|-|
| `wall` | Thickness, square to the surface | 0.5 to 2000 mm | required |
| `shrink` | Share of each length lost from wet to fired | 0 to 50% | required |
| `floor` | Thickness of the floor | 0.5 to 2000 mm | the wall's |
| `foot` | Depth of the hollow under the floor | 0 to 2000 mm | the wall's |
| `thinning` | The most that one pull may thin the wall | 1 to 90%, whole | 30 |
| `overhang` | The most that the outline may lean from upright | 0 to 90°, whole | 45 |
| `tolerance` | How far the fired pot may be from the drawing | 0.1 to 2000 mm | 0.5 |
| `ball` | The clay to size the pot to | 1 to 1000000 g, whole | none |
| `holds` | What to size the pot to hold, below the headroom | 1 to 1000000 ml, whole | none |
| `headroom` | How much is left unfilled below the rim | 0 to 2000 mm | 0 |
| `slurry` | Share of the weighed clay that's washed away | 0 to 50%, whole | 0 |
| `name` | The title | the rest of its line | Untitled pot |

The plan's Wall column is measured from the clay, where the wall is thinnest. The pot is built of
straight slices, so on a curve that can be a little under the drawn figure.

The plan says what the fired pot holds, rounded down to whole ml: to the rim, and also to the
headroom if there is one.

With a `slurry` above 0, the plan and the picture say how much to weigh out: the fewest whole grams
that still leave the lump once that share of them is lost.

The plan says how thick to leave the floor when the lump is opened: the drawn floor plus the foot,
at their wet size. The picture's floor keeps its own clay, so it's thinner than that in a slender
pot's lump, or under a wide cylinder, until it's shaped. If it's under nine tenths of that figure
after opening or after widening, the plan says so. It only mentions the opening if that leaves the
thinner floor of the two.

The stages' heights are the picture's. So if the floor spreads that thin in widening, the plan says
how high the last pull reaches with the full floor, and each pull's caption gives its own such
height. If the full floor would take the whole lump, the plan says that instead.

The plan also gives the wet sizes for a gauge: the rim's outside width, and the depth from the rim
to the floor.

Leans are judged on the smooth curve itself. A flag runs from where the curve passes the limit to
where it comes back or ends, and gives the steepest lean there, rounded up to a tenth of a degree.

It exits with 0 when the pot is planned, even with overhangs, with 1 if the drawing has a mistake or
can't be made or sized, and with 2 for a wrong command line, a file that can't be read or written,
or one that was left alone.

## Sizing

With `ball` or `holds`, the points are multiplied by a whole percentage from 25 to 400, and rounded
to 0.1 mm. The wall, the floor, the foot and the other settings stay as given. A size is skipped if
its points would be refused as a drawing, so the written points needn't make a pot at 100%.

- `ball` alone takes the largest size whose lump is no heavier than the ball, less any slurry.
- `holds` takes the smallest size that holds that much below the headroom.
- With both, `holds` chooses. If the ball is too light, the refusal says what ball it needs,
  slurry included.

The plan gives the size and what's left of the ball, and ends with the points at that size. All the
rest is the plan of those points.

## What you can rely on

Clay is counted in whole units of 1 mm³, wet.

**Proved**

All but the first are about the plan and the animation's frames as the program holds them. Reading
the drawing, printing the plan and writing the SVG are only tested. No proof says that a run ends
without a crash.
- An ordinary file is only saved over if it was found to be empty or to begin with `<svg`, and no
  file is changed in any other way. That assumes that nothing else writes it meanwhile. Standard
  output and standard error go wherever the shell sends them.
- At every stage and in every frame, the clay in the pot plus the trimmings is exactly the lump,
  and neither is negative. The plan starts with no trimmings.
- The pot is a stack of level slices, and only trimming changes how much clay a slice has. No slice
  ever gains any, and nothing comes back from the trimmings.
- Heights follow from the clay: each slice is as tall as its clay and its radii make it, to twelve
  digits, and stands on the one below.
- In every frame of a pull, and at its end, the wall has lost no more than the allowed share of the
  thickness that it began that pull with, in whichever direction it's measured. Opening, widening
  and shaping aren't pulls, and can thin it by much more.
- With the same outline, shrinkage and share, a thinner wall never gets fewer pulls. With `ball` or
  `holds`, a thinner wall may get another size, and then it can get fewer.
- The floor that you're told to leave shrinks to the drawn floor plus the foot, before that figure
  is rounded for printing. The picture's floor can differ from that until it's shaped.
- Given the floors after opening and after widening, a warning is chosen if either is under nine
  tenths of that figure. Measuring those floors is only tested.
- The grams to weigh out, less their slurry, are never lighter than the lump, at 1.9 g/cm³, and one
  gram less would be.
- A sized pot never needs more clay than the ball, counting its slurry.
- A sized pot's stated capacity below the headroom is never less than `holds`. Measuring that
  capacity is only tested.
- Of the sizes that aren't skipped, the search for `ball` finds the largest that's light enough, and
  the search for `holds` finds the smallest that holds enough. With only one of the two settings, it
  finds a size if any suits. The rest of sizing is only tested: giving the search your figure,
  scaling the points, which sizes are skipped, and the ball that a refusal asks for.

**Checked on every run, by a proved measure**
- The fired pot's outside is within the tolerance of the drawing, or the pot is refused. A sized pot
  is compared with its points at that size. The inside isn't part of this check.
- The measure is proved never to give too small a gap, anywhere along either outline. The outline
  that it measures is proved to be the wet clay's after shrinking, to the nearest micrometer.
- The drawing's curve is taken as a chain of short straight lines. Making those is only tested.

**Only tested,** on generated drawings unless it says otherwise
- Reading the drawing, and the curve through its points.
- A pot is refused if its wall would close it. An open pot only misses the tolerance if it's too
  slight to make in whole units.
- The fired wall and the foot's ring are within a tenth of the drawn thickness, and the floor and
  the foot's hollow are at their drawn heights. Both allow for rounding to whole units, which only
  shows in a very slight pot.
- The pulls thin the wall about equally.
- Shaping never leaves an everyday pot's wall under three quarters of its shaped thickness, in any
  frame. For any other drawing, it's only tested that the rough shape keeps half.
- The printed heights, widths, walls and floors agree with a slow, plain ruler. By that ruler, a
  pull's cylinder with the full floor holds the whole lump at the height that's given for it.
- The fired pot holds what the plan says and less than 1 ml more, by that ruler, to eleven digits.
- The size or the refusal is what trying each size as its own drawing gives, and so is what's left
  of the ball. The printed points, drawn without `ball` or `holds`, give the same stages and flags.
- For a pot that isn't sized, slurry adds one line to the plan and changes nothing else. On six
  sample pots, it adds one row to the picture and changes nothing else.
- The overhang flags cover just the parts of the smooth curve that lean beyond the limit, and give
  their steepest leans. Picking them out of a list of angles is proved, but cutting up the curve and
  measuring the angles isn't.
- The SVG, which the tests read back and play:
  - In every frame, each band holds its own clay, as nearly as positions in hundredths of a pixel
    allow. At the milliseconds in between, it may be out by another 3%. The pot is only turned
    over while it has faded out of sight.
  - The clay bar and its figures are the frame's. Between frames, the pot stays within 3% of them.
  - The guides have the clay's scale, and each overhang's mark is beside its part of the outline.
    The marks wait for the shaping. Their numbers don't overlap, and no mark covers one. The other
    text was only checked for overlaps by hand, in a browser.
  - Once the pot has shrunk, the level's line goes from wall to wall at the headroom, and its label
    starts clear of the clay.
  - A pot has a chuck just when its rim is under half its width. In every frame of trimming, the
    chuck covers no cut clay, and touches the clay as nearly as whole units allow. The tool never
    meets it.
  - In every frame of a pull or a shaping, both fingertips touch the wall where it's changing, and
    neither sinks in unless the hollow is narrower than a finger. The other stages' fingertips and
    the tool are checked too. Between frames, a tip that's working the wall stays within a pixel of
    it. The tool starts on the foot's surface, and stays against what it has cut.
  - On everyday pots, no finger or tool is more than a pixel over the cut clay, in any stage or
    between frames. A finger only ends early where it meets the clay. Each hand comes from the
    open air: from above, or from its own side of the wall. These tests take a hand to be as wide as
    its tip all along, and don't read its drawn outline.
  - The share holds between the frames of a pull, on everyday pots.
  - The stills hold their clay, and the one that's lit is named for what's playing.

## Limits

- The plan is geometry. It doesn't know whether a given clay would slump.
- The hands keep clear of everyday pots. Those that are tested have a wall of 3 to 6 mm, radii of 15
  to 120 mm and five points, each 8 to 70 mm above the last. A hand's places are a millisecond apart
  at the closest, so it may clip a far sharper ledge as it passes, or a ridge too fine to draw.
- A fingertip is 18 pixels wide, whatever the pot's size. In a narrower hollow, such as a thin neck
  or the first hole in a tall pot's lump, the inner finger is drawn over the clay. Just below such a
  place, only its tip may show.
- A wall with folds finer than its own thickness can be pinched to a third of it, or less, for a
  moment while it's shaped.
- A nearly flat rim tapers to an edge, which the Wall column leaves out.
- A foot with no room for a hollow is silently left solid.
- A long name is cut off in the picture.
- Sizing doesn't say why it skips a size.
- Sizing can merge points that are under a millimeter apart, or add overhangs between them.
- The most detailed drawing, which has 20,000 deep ridges and pulls of 1%, takes up to a minute and
  about 7 GB of memory, and its picture is 70 MB.
- Sizing plans the pot at each size in turn, up to 376 times, and draws it once. An everyday drawing
  takes about 0.3 seconds or less. One with 5,000 points and pulls of 1% takes about 15 seconds if
  it's smooth, and two or three minutes if every point is a deep ridge. A thick wall over such
  ridges costs the most: about 4 minutes at 20 mm, and half an hour at 200 mm.
