Seed pot
60.0 mm tall and 140.0 mm wide, with a 5.0 mm wall, after shrinking by 12%
It holds 421 ml to the rim.

Start with 353,661 units of clay, about 672 g. A unit is 1 mm³, wet.
Lengths are in mm. No pull thins the wall by more than 30%.
Leave the floor 11.4 mm thick when you open it.
Throw the rim 56.8 mm wide, and the inside 56.8 mm deep.

Stage                Height  Width  Wall  Thinned  In the pot  Trimmings
Center the lump        55.2   99.7                    353,661          0
Open it                55.2  100.5                    353,661          0
Widen the floor        44.3  113.6  25.1              353,661          0
Pull 1 of 4            53.6  113.6  17.7    29.5%     353,661          0
Pull 2 of 4            67.3  113.6  12.5    29.5%     353,661          0
Pull 3 of 4            86.9  113.6   8.8    29.5%     353,661          0
Pull 4 of 4           115.0  113.6   6.2    29.5%     353,661          0
Rough out the shape    79.0  140.5                    353,661          0
Finish the shape       68.2  159.1   5.7              353,661          0
Trim the side          68.2  159.1   5.7              330,775     22,886
Hollow the foot        68.2  159.1   5.7              284,097     69,564
Dry and fire           60.0  140.0   5.0              284,097     69,564

Fired, it's within 0.01 mm of the drawing. The tolerance is 0.5 mm.
Warning: 1 overhang beyond the limit of 45°.
  50.0 to 60.0 mm: leans in up to 77.5°
