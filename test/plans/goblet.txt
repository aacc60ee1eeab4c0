Goblet
150.0 mm tall and 80.0 mm wide, with a 5.0 mm wall, after shrinking by 12%
It holds 202 ml to the rim.

Start with 658,639 units of clay, about 1,251 g. A unit is 1 mm³, wet.
Lengths are in mm. No pull thins the wall by more than 30%.
Leave the floor 85.2 mm thick when you open it.
Throw the rim 86.4 mm wide, and the inside 85.2 mm deep.

Stage                Height  Width  Wall  Thinned  In the pot  Trimmings
Center the lump       136.8   86.4                    658,639          0
Open it               136.8   86.4                    658,639          0
Widen the floor       107.4   90.9  23.9              658,639          0
Pull 1 of 5           113.2   90.9  17.9    24.9%     658,639          0
Pull 2 of 5           121.4   90.9  13.4    24.9%     658,639          0
Pull 3 of 5           132.6   90.9  10.1    25.0%     658,639          0
Pull 4 of 5           147.6   90.9   7.6    25.0%     658,639          0
Pull 5 of 5           167.7   90.9   5.7    25.0%     658,639          0
Rough out the shape   166.3   97.3                    658,639          0
Finish the shape      170.5  102.3   5.7              658,639          0
Trim the side         170.5   90.9   5.6              157,406    501,233
Dry and fire          150.0   80.0   5.0              157,406    501,233

Fired, it's within 0.15 mm of the drawing. The tolerance is 0.5 mm.
Warning: 2 overhangs beyond the limit of 45°.
  3.0 to 5.0 mm: leans in up to 86.6°
  66.4 to 80.2 mm: leans out up to 57°
