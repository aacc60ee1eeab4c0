Jar
130.0 mm tall and 110.0 mm wide, with a 5.0 mm wall, after shrinking by 12%
It holds 687 ml to the rim.

Start with 433,535 units of clay, about 824 g. A unit is 1 mm³, wet.
Lengths are in mm. No pull thins the wall by more than 30%.
Leave the floor 11.4 mm thick when you open it.
Throw the rim 56.8 mm wide, and the inside 136.4 mm deep.

Stage                Height  Width  Wall  Thinned  In the pot  Trimmings
Center the lump        59.0  106.7                    433,535          0
Open it                59.0  107.9                    433,535          0
Widen the floor        52.5  113.6  28.4              433,535          0
Pull 1 of 5            62.8  113.6  20.6    27.5%     433,535          0
Pull 2 of 5            77.6  113.6  14.9    27.5%     433,535          0
Pull 3 of 5            98.5  113.6  10.8    27.5%     433,535          0
Pull 4 of 5           127.4  113.6   7.8    27.5%     433,535          0
Pull 5 of 5           167.6  113.6   5.7    27.5%     433,535          0
Rough out the shape   149.1  120.0                    433,535          0
Finish the shape      147.7  125.0   5.6              433,535          0
Trim the side         147.7  125.0   5.6              397,421     36,114
Hollow the foot       147.7  125.0   5.6              350,743     82,792
Dry and fire          130.0  110.0   5.0              350,743     82,792

Fired, it's within 0.01 mm of the drawing. The tolerance is 0.5 mm.
Warning: 1 overhang beyond the limit of 45°.
  100.0 to 110.0 mm: leans in up to 71.6°
