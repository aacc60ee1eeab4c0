Beaker
136.5 mm tall and 82.0 mm wide, with a 6.0 mm wall, after shrinking by 12%
It holds 502 ml to the rim.
Sized to 91% of the drawing, which leaves 28 g of the ball.

Start with 353,875 units of clay, about 672 g. A unit is 1 mm³, wet.
Lengths are in mm. No pull thins the wall by more than 30%.
Leave the floor 6.8 mm thick when you open it.
Throw the rim 93.2 mm wide, and the inside 148.3 mm deep.

Stage                Height  Width  Wall  Thinned  In the pot  Trimmings
Center the lump        70.0   88.5                    353,875          0
Open it                70.0   90.8                    353,875          0
Widen the floor        63.1   93.2  25.5              353,875          0
Pull 1 of 4            77.1   93.2  18.3    28.1%     353,875          0
Pull 2 of 4            97.6   93.2  13.2    28.1%     353,875          0
Pull 3 of 4           126.9   93.2   9.5    28.1%     353,875          0
Pull 4 of 4           167.9   93.2   6.8    28.1%     353,875          0
Rough out the shape   159.6  100.9                    353,875          0
Finish the shape      155.1  106.8   6.8              353,875          0
Trim the side         155.1   93.2   6.8              320,822     33,053
Dry and fire          136.5   82.0   6.0              320,822     33,053

Fired, it's within 0.01 mm of the drawing. The tolerance is 0.5 mm.
No overhang beyond the limit of 45°.

The points at this size:
  0.0 41.0
  136.5 41.0
