Salad bowl
74.8 mm tall and 204.0 mm wide, with a 6.0 mm wall, after shrinking by 12%
It holds 1,142 ml to the rim, and 737 ml to 15.0 mm below it.
Sized to 68% of the drawing, which leaves 16 g of the ball.

Start with 517,797 units of clay, about 984 g. A unit is 1 mm³, wet.
Lengths are in mm. No pull thins the wall by more than 30%.
Leave the floor 13.6 mm thick when you open it. The picture spreads it to 9.1 mm until shaping.
With the full floor, the last pull only reaches 114.4 mm.
Throw the rim 231.8 mm wide, and the inside 71.4 mm deep.

Stage                Height  Width  Wall  Thinned  In the pot  Trimmings
Center the lump        62.6  113.2                    517,797          0
Open it                62.6  114.6                    517,797          0
Widen the floor        49.4  134.8  28.9              517,797          0
Pull 1 of 4            60.7  134.8  21.0    27.4%     517,797          0
Pull 2 of 4            76.8  134.8  15.3    27.4%     517,797          0
Pull 3 of 4            99.1  134.8  11.1    27.4%     517,797          0
Pull 4 of 4           130.1  134.8   8.0    27.4%     517,797          0
Rough out the shape    96.9  194.3                    517,797          0
Finish the shape       85.0  231.8   6.8              517,797          0
Trim the side          85.0  231.8   6.8              436,593     81,204
Hollow the foot        85.0  231.8   6.8              419,854     97,943
Dry and fire           74.8  204.0   6.0              419,854     97,943

Fired, it's within 0.03 mm of the drawing. The tolerance is 0.5 mm.
Warning: 1 overhang beyond the limit of 45°.
  6.8 to 32.3 mm: leans out up to 75.6°

The points at this size:
  0.0 30.6
  6.8 30.6 corner
  27.2 71.4
  74.8 102.0
