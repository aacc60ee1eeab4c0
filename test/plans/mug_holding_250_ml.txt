Porcelain mug
86.5 mm tall and 78.2 mm wide, with a 3.0 mm wall, after shrinking by 15%
It holds 291 ml to the rim, and 256 ml to 10.0 mm below it.
Sized to 91% of the drawing.

Start with 139,209 units of clay, about 264 g. A unit is 1 mm³, wet.
Lengths are in mm. No pull thins the wall by more than 25%.
Leave the floor 9.4 mm thick when you open it.
Throw the rim 87.8 mm wide, and the inside 92.4 mm deep.

Stage                Height  Width  Wall  Thinned  In the pot  Trimmings
Center the lump        42.4   71.3                    139,209          0
Open it                42.4   72.7                    139,209          0
Widen the floor        37.7   75.1  19.1              139,209          0
Pull 1 of 6            42.9   75.1  14.8    22.6%     139,209          0
Pull 2 of 6            49.9   75.1  11.4    22.6%     139,209          0
Pull 3 of 6            59.1   75.1   8.8    22.6%     139,209          0
Pull 4 of 6            71.1   75.1   6.8    22.6%     139,209          0
Pull 5 of 6            86.8   75.1   5.3    22.6%     139,209          0
Pull 6 of 6           107.1   75.1   4.1    22.6%     139,209          0
Rough out the shape   103.7   84.8                    139,209          0
Finish the shape      101.8   92.0   3.5              139,209          0
Trim the side         101.8   92.0   3.5              134,266      4,943
Hollow the foot       101.8   92.0   3.5              121,449     17,760
Dry and fire           86.5   78.2   3.0              121,449     17,760

Fired, it's within 0.04 mm of the drawing. The tolerance is 0.5 mm.
No overhang beyond the limit of 60°.

The points at this size:
  0.0 31.9
  2.7 31.9 corner
  9.1 37.3
  31.9 39.1
  68.3 35.5
  86.5 37.3
