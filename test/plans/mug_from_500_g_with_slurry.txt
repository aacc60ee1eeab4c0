Porcelain mug
112.1 mm tall and 101.4 mm wide, with a 3.0 mm wall, after shrinking by 15%
It holds 674 ml to the rim.
Sized to 118% of the drawing, which leaves 2 g of the ball.

Start with 235,498 units of clay, about 447 g. A unit is 1 mm³, wet.
Weigh out 498 g, to allow 10% for slurry.
Lengths are in mm. No pull thins the wall by more than 25%.
Leave the floor 9.4 mm thick when you open it.
Throw the rim 113.9 mm wide, and the inside 122.5 mm deep.

Stage                Height  Width  Wall  Thinned  In the pot  Trimmings
Center the lump        48.2   87.0                    235,498          0
Open it                48.2   88.7                    235,498          0
Widen the floor        39.1   97.2  23.6              235,498          0
Pull 1 of 7            44.6   97.2  18.4    22.0%     235,498          0
Pull 2 of 7            52.0   97.2  14.3    22.0%     235,498          0
Pull 3 of 7            61.6   97.2  11.2    22.0%     235,498          0
Pull 4 of 7            74.0   97.2   8.7    22.0%     235,498          0
Pull 5 of 7            90.0   97.2   6.8    22.0%     235,498          0
Pull 6 of 7           110.5   97.2   5.3    22.0%     235,498          0
Pull 7 of 7           136.9   97.2   4.1    22.0%     235,498          0
Rough out the shape   133.6  109.9                    235,498          0
Finish the shape      131.9  119.3   3.5              235,498          0
Trim the side         131.9  119.3   3.5              227,394      8,104
Hollow the foot       131.9  119.3   3.5              204,882     30,616
Dry and fire          112.1  101.4   3.0              204,882     30,616

Fired, it's within 0.06 mm of the drawing. The tolerance is 0.5 mm.
No overhang beyond the limit of 60°.

The points at this size:
  0.0 41.3
  3.5 41.3 corner
  11.8 48.4
  41.3 50.7
  88.5 46.0
  112.1 48.4
