Porcelain mug
117.8 mm tall and 106.6 mm wide, with a 3.0 mm wall, after shrinking by 15%
It holds 791 ml to the rim.
Sized to 124% of the drawing, which leaves 5 g of the ball.

Start with 260,665 units of clay, about 495 g. A unit is 1 mm³, wet.
Lengths are in mm. No pull thins the wall by more than 25%.
Leave the floor 9.4 mm thick when you open it.
Throw the rim 119.5 mm wide, and the inside 129.2 mm deep.

Stage                Height  Width  Wall  Thinned  In the pot  Trimmings
Center the lump        49.8   90.0                    260,665          0
Open it                49.8   91.6                    260,665          0
Widen the floor        39.4  102.1  24.6              260,665          0
Pull 1 of 7            45.2  102.1  19.0    22.5%     260,665          0
Pull 2 of 7            52.9  102.1  14.8    22.5%     260,665          0
Pull 3 of 7            63.0  102.1  11.4    22.5%     260,665          0
Pull 4 of 7            76.2  102.1   8.9    22.5%     260,665          0
Pull 5 of 7            93.2  102.1   6.9    22.5%     260,665          0
Pull 6 of 7           115.3  102.1   5.3    22.5%     260,665          0
Pull 7 of 7           143.9  102.1   4.1    22.5%     260,665          0
Rough out the shape   140.3  115.5                    260,665          0
Finish the shape      138.6  125.4   3.5              260,665          0
Trim the side         138.6  125.4   3.5              251,423      9,242
Hollow the foot       138.6  125.4   3.5              226,374     34,291
Dry and fire          117.8  106.6   3.0              226,374     34,291

Fired, it's within 0.06 mm of the drawing. The tolerance is 0.5 mm.
No overhang beyond the limit of 60°.

The points at this size:
  0.0 43.4
  3.7 43.4 corner
  12.4 50.8
  43.4 53.3
  93.0 48.4
  117.8 50.8
