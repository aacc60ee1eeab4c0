# Clay on the Wheel

This program helps a pottery teacher plan a lesson. You give it the side outline of a finished pot,
the thickness of its wall and how much your clay shrinks. It works out the lump to start with, and
the size to aim for at each stage of throwing and trimming. It prints that plan, warns of any part
that leans too far, and saves an animation to show the class. It can also size the pot to a ball of
clay, or to what it must hold.

## Planning a pot

You describe the pot in a text file, called the drawing. This one is examples/bowl.txt, and that
folder also has a mug and a vase.

    name Noodle bowl
    wall 4.5
    shrink 13
    foot 7
    floor 6
    overhang 55

    0    34
    8    35  corner
    20   56
    45   80
    70   91
    88   97

The settings come first. Each line after them is a point on the fired pot's outside: its height,
and then its radius, in mm. Run these commands in the project's folder. The first builds the
program, and you only need it once. The second names the drawing, and where to save the picture.

    stet build -o out/wheel
    out/wheel examples/bowl.txt out/bowl.svg

It prints this plan.

    Noodle bowl
    88.0 mm tall and 194.0 mm wide, with a 4.5 mm wall, after shrinking by 13%
    It holds 1,324 ml to the rim.

    Start with 469,790 units of clay, about 893 g. A unit is 1 mm³, wet.
    Lengths are in mm. No pull thins the wall by more than 30%.
    Leave the floor 14.9 mm thick when you open it. The picture spreads it to 10.0 mm until shaping.
    With the full floor, the last pull only reaches 115.7 mm.
    Throw the rim 223.0 mm wide, and the inside 86.2 mm deep.

    Stage                Height  Width  Wall  Thinned  In the pot  Trimmings
    Center the lump        60.6  109.6                    469,790          0
    Open it                60.6  110.7                    469,790          0
    Widen the floor        44.1  136.4  27.8              469,790          0
    Pull 1 of 5            53.3  136.4  20.6    26.2%     469,790          0
    Pull 2 of 5            66.0  136.4  15.2    26.2%     469,790          0
    Pull 3 of 5            83.4  136.4  11.2    26.2%     469,790          0
    Pull 4 of 5           107.2  136.4   8.3    26.2%     469,790          0
    Pull 5 of 5           139.5  136.4   6.1    26.2%     469,790          0
    Rough out the shape   111.9  189.0                    469,790          0
    Finish the shape      101.1  223.0   5.2              469,790          0
    Trim the side         101.1  223.0   5.2              385,303     84,487
    Hollow the foot       101.1  223.0   5.2              356,239    113,551
    Dry and fire           88.0  194.0   4.5              356,239    113,551

    Fired, it's within 0.02 mm of the drawing. The tolerance is 0.5 mm.
    Warning: 1 overhang beyond the limit of 55°.
      8.0 to 18.5 mm: leans out up to 66.8°

## Reading the plan

**The first lines** describe the fired pot. What it holds is rounded down to whole ml. If you set a
`headroom`, the plan also says what it holds when it's filled to that far below the rim.

**The lump** is counted in whole units of 1 mm³ of wet clay, and its weight assumes 1.9 g/cm³. Some
clay washes away as you throw. If you set that share as `slurry`, the plan and the picture also say
how much to weigh out, which is the fewest whole grams that still leave the lump.

**The floor to leave** is the drawn floor plus the foot, at their wet size. In the picture, no clay
passes between the floor and the wall. So until the pot is shaped, the picture's floor can be too
thin to copy, in a slender pot's lump or under a wide cylinder. The plan warns you if it's under
nine tenths of the floor to leave after opening or after widening. It only mentions the opening if
that leaves the thinner floor of the two.

**The full floor** matters when widening spreads the picture's floor that thin. The table's heights
are the picture's, and a pupil who leaves the whole floor has less clay for the wall. Here their
last pull reaches 115.7 mm, and not 139.5. The picture gives that height for every pull. If the full
floor would take the whole lump, the plan says that instead.

**The rim and the depth** are wet sizes to set a gauge to. They are the rim's outside width, and the
depth from the rim to the floor.

**The table** gives the pot at the end of each stage, at its wet size in all but the last row. Wall
is the wall at its thinnest, and is blank while it's only roughly formed. The program builds the pot
from straight slices, so on a curve that can be a little under the drawn figure. Thinned is how much
a pull took from the wall's thickness. The last two columns always add up to the lump.

**The last lines** say how closely the fired pot matches the drawing, and list the overhangs. An
overhang is a part of the curve that leans out or in by more than your limit. It runs from where the
curve passes the limit to where it comes back or ends, in the drawing's heights. Its steepest lean
is rounded up to a tenth of a degree. A pot with overhangs is still planned.

## Reading the picture

Open out/bowl.svg in a browser. It plays in a loop, and shows the pot cut in half, with the
fingertips and the trimming tool at work. A viewer that can't animate shows the fired pot.
- Each colored band follows the same clay from the lump to the finished pot.
- The dashed guide is your drawing, and the numbered red marks are its overhangs.
- The pot is trimmed upside down. If its rim is under half its width, it sits in a gray support
  called a chuck.
- Once the pot has shrunk, a blue waterline shows it filled to the headroom, with the ml beside it.
- The panel gives the stage's figures, and a bar that divides the lump into bands and trimmings.
- The row of small stills shows the whole plan at a glance.

## Writing a drawing

A drawing is a list of points, so the program doesn't trace pictures. All measurements are the fired
pot's, with one decimal at most. The outline starts at height 0, and each point is higher than the
last. Heights go up to 2000, and radii from 2 to 2000. The points are joined by a smooth curve,
except at one that says `corner`. A `#` starts a comment, except in the name.

| Setting | Meaning | Range | Default |
|-|-|-|-|
| `wall` | Thickness, square to the surface | 0.5 to 2000 mm | required |
| `shrink` | Share of each length lost from wet to fired | 0 to 50% | required |
| `floor` | Thickness of the floor | 0.5 to 2000 mm | the wall's |
| `foot` | Depth of the hollow under the floor | 0 to 2000 mm | the wall's |
| `thinning` | The most that one pull may thin the wall | 1 to 90%, whole | 30 |
| `overhang` | The most that the outline may lean from upright | 0 to 90°, whole | 45 |
| `tolerance` | How far the fired pot may be from the drawing | 0.1 to 2000 mm | 0.5 |
| `ball` | The clay to size the pot to | 1 to 1000000 g, whole | none |
| `holds` | What to size the pot to hold, below the headroom | 1 to 1000000 ml, whole | none |
| `headroom` | How much is left unfilled below the rim | 0 to 2000 mm | 0 |
| `slurry` | Share of the weighed clay that's washed away | 0 to 50%, whole | 0 |
| `name` | The title | the rest of its line | Untitled pot |

## Sizing a pot

With `ball` or `holds`, the points are multiplied by a whole percentage from 25 to 400, and rounded
to 0.1 mm. The wall, the floor, the foot and the other settings stay as given.
- `ball` alone takes the largest size whose lump is no heavier than the ball, less any slurry.
- `holds` takes the smallest size that holds that much below the headroom.
- With both, `holds` chooses. If the ball is too light, the refusal says what ball it needs,
  slurry included.

A size is skipped if its points would be refused as a drawing, for any reason. So the written points
needn't make a pot at 100%, and the pot may hold much more than you asked, or leave much of the
ball. The plan gives the size and what's left of the ball, and ends with the points at that size.
All the rest is the plan of those points.

## When it refuses

A drawing is refused if it has a mistake, if its foot and floor reach the rim, if it can't meet the
tolerance, or if no size suits. It's also refused if its wall would close the pot anywhere above the
floor. For a solid stem, make the floor as thick as the stem is tall. A refused drawing gets a
message that says why, and nothing is saved.

The picture only replaces a file that's empty or begins with `<svg`, whatever its name. Any other
file is left alone, and no plan is printed.

The exit code is 0 when the pot is planned, and 1 when the drawing is refused. It's 2 for a wrong
command line, a file that can't be read or written, or a file that was left alone.

## What you can rely on

### What is proved

A proof covers every drawing. Apart from the last, these proofs are about the figures inside the
program. Reading your drawing, printing the plan and writing the picture are only tested, and no
proof says that a run ends without a crash.
- **No clay is made or lost.** At every stage and in every frame of the animation, the pot and its
  trimmings add up to the lump exactly. Neither is ever negative, and the trimmings start at zero.
- **The heights follow from the clay.** The pot is a stack of slices, each as tall as its clay and
  its radii make it, to twelve digits. Only trimming changes a slice's clay, and it never adds any.
- **No pull thins the wall by more than you allow,** in any frame or in any direction.
- **A thinner wall never gets fewer pulls,** with the same outline, `shrink` and `thinning`. With
  `ball` or `holds`, it may get another size, and then it can get fewer.
- **The floor to leave shrinks to the drawn floor plus the foot,** before it's rounded for printing.
  A warning is chosen if the picture's floor is found to be under nine tenths of it, after opening
  or widening. Measuring the picture's floor is only tested.
- **The grams to weigh out are just enough.** Less their slurry, they're never lighter than the
  lump, and one gram less would be.
- **A sized pot never needs more than the ball,** slurry included, and its stated capacity below the
  headroom is never less than `holds`. Of the sizes that aren't skipped, the search finds the
  largest for `ball` or the smallest for `holds`. With just one of those set, it finds a size if any
  suits. Measuring the capacity, and the rest of sizing, are only tested.
- **Your other files are safe.** An ordinary file is only saved over if it was found to be empty or
  to begin with `<svg`, so long as nothing else writes it meanwhile. No file is changed in any other
  way, though what's printed goes wherever you send it.

### What is checked on every run

The fired pot's outside is within the tolerance of your drawing, or the pot is refused. A sized pot
is compared with its points at that size. It's proved that this check measures the wet clay after
shrinking, and never understates the gap. It takes your curve as a chain of short straight lines,
and making those is only tested.

### What is only tested

A test tries many pots, but not all. Most are made up at random. Some tests only try *everyday
pots*, which have a wall of 3 to 6 mm, radii of 15 to 120 mm, and five points that are each 8 to
70 mm above the last.

These are tested in the plan.
- The drawing is read as written, and the curve goes through its points. A pot that its wall would
  close is refused. Any other only misses the tolerance if it's too slight to make in whole units.
- The printed heights, widths, walls, floors and capacities agree with a second, simpler way of
  measuring the clay. So do the heights with the full floor.
- The fired wall and the foot's ring are within a tenth of the drawn thickness, and the floor and
  the foot are at their drawn heights. Whole units can put a very slight pot further out.
- The pulls thin the wall about equally. Shaping never leaves an everyday pot's wall under three
  quarters of its final thickness. In other pots, it's only tested that the rough shape keeps half.
- The overhangs are just the parts of the curve that lean beyond your limit.
- Sizing gives the same answer as trying every size by hand, and the printed points give the same
  stages and overhangs. Unless the pot is sized, slurry only adds one line to the plan.

These are tested by reading the saved picture back, and playing it.
- Each band and each still holds its own clay, as nearly as it can be drawn, and the panel's clay
  figures match. Between frames, the pot may be out by 3%. It's only turned over while out of sight.
- In everyday pots, a pull keeps to your limit between frames too.
- The guide, the red marks and the waterline are in their places, and no overhang's number is
  covered. The other text was only checked for overlaps by eye.
- The fingertips and the tool touch the clay where it's being worked. In everyday pots, they come
  from the open air and cover no more than a pixel of the cut clay, except in a hollow that's
  narrower than a finger. The tests take a hand to be as wide as its tip all along.
- The chuck supports the pot, and keeps clear of the cut clay and the tool.

## Limits

- The plan is geometry. It doesn't know whether a given clay would slump.
- The hands keep clear of everyday pots. A hand's places are a millisecond apart at the closest, so
  it may clip a far sharper ledge as it passes, or a ridge too fine to draw.
- A fingertip is 18 pixels wide, whatever the pot's size. In a narrower hollow, such as a thin neck
  or the first hole in a tall pot's lump, the inner finger is drawn over the clay. Just below such a
  place, only its tip may show.
- `thinning` only limits the pulls. Opening, widening and shaping can thin the wall by much more. A
  flat dish's wall thickens as it's roughed out, and then loses 40% in one pass.
- A wall with folds finer than its own thickness can be pinched to a third of it, or less, for a
  moment while it's shaped.
- The rim is cut level, so a nearly flat one tapers to an edge, which the Wall column leaves out.
- The tolerance is for the outside, and no pot is refused for its wall's accuracy. Whole units can
  take a little from a very slight wall, so one of 0.5 mm may print as 0.4.
- A foot with no room for a hollow is silently left solid.
- A long name is cut off in the picture.
- Sizing doesn't say why it skips a size.
- Sizing can merge points that are under a millimeter apart, or add overhangs between them.
- No drawing is refused for its detail. The most detailed, which has 20,000 deep ridges and pulls of
  1%, takes up to a minute and about 7 GB of memory, and its picture is 70 MB.
- Sizing plans the pot at each size in turn, up to 376 times, and draws it once. An everyday drawing
  takes about 0.3 seconds or less. One with 5,000 points and pulls of 1% takes about 15 seconds if
  it's smooth, and two or three minutes if every point is a deep ridge. A thick wall over such
  ridges costs the most: about 4 minutes at 20 mm, and half an hour at 200 mm.

## For programmers

`stet test` runs the tests, and `stet prove` checks the proofs. NOTES.md has the rules that must
always hold, and the smaller ones that this page leaves out. A module's tests are beside it in src/,
and the whole plans that they expect are in test/plans/.
