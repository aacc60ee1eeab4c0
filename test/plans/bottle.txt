Bottle
250.0 mm tall and 140.0 mm wide, with a 5.0 mm wall, after shrinking by 12%
It holds 1,676 ml to the rim.

Start with 666,104 units of clay, about 1,266 g. A unit is 1 mm³, wet.
Lengths are in mm. No pull thins the wall by more than 30%.
Leave the floor 11.4 mm thick when you open it.
Throw the rim 36.4 mm wide, and the inside 272.7 mm deep.

Stage                Height  Width  Wall  Thinned  In the pot  Trimmings
Center the lump       138.4   86.4                    666,104          0
Open it               138.4   88.5                    666,104          0
Widen the floor       124.5   90.9  24.8              666,104          0
Pull 1 of 4           151.8   90.9  17.8    28.2%     666,104          0
Pull 2 of 4           192.1   90.9  12.8    28.2%     666,104          0
Pull 3 of 4           249.4   90.9   9.2    28.2%     666,104          0
Pull 4 of 4           329.9   90.9   6.6    28.2%     666,104          0
Rough out the shape   265.1  132.8                    666,104          0
Finish the shape      284.1  159.1   5.5              666,104          0
Trim the side         284.1  159.1   5.5              625,821     40,283
Hollow the foot       284.1  159.1   5.5              597,584     68,520
Dry and fire          250.0  140.0   4.9              597,584     68,520

Fired, it's within 0.18 mm of the drawing. The tolerance is 0.5 mm.
Warning: 2 overhangs beyond the limit of 45°.
  0.0 to 2.9 mm: leans out up to 46.7°
  144.0 to 167.5 mm: leans in up to 53.1°
