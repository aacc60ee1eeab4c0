Untitled pot
80.0 mm tall and 90.0 mm wide, with a 5.0 mm wall, after shrinking by 12.5%
It holds 286 ml to the rim.

Start with 195,963 units of clay, about 372 g. A unit is 1 mm³, wet.
Lengths are in mm. No pull thins the wall by more than 30%.
Leave the floor 11.4 mm thick when you open it.
Throw the rim 91.4 mm wide, and the inside 80.0 mm deep.

Stage                Height  Width  Wall  Thinned  In the pot  Trimmings
Center the lump        55.9   73.7                    195,963          0
Open it                55.9   74.9                    195,963          0
Widen the floor        47.8   77.6  22.3              195,963          0
Pull 1 of 4            55.6   77.6  16.5    25.8%     195,963          0
Pull 2 of 4            66.8   77.6  12.3    25.8%     195,963          0
Pull 3 of 4            82.3   77.6   9.1    25.8%     195,963          0
Pull 4 of 4           103.4   77.6   6.7    25.8%     195,963          0
Rough out the shape    95.9   92.3                    195,963          0
Finish the shape       91.4  102.9   5.7              195,963          0
Trim the side          91.4  102.9   5.7              178,494     17,469
Hollow the foot        91.4  102.9   5.7              163,839     32,124
Dry and fire           80.0   90.0   5.0              163,839     32,124

Fired, it's within 0.01 mm of the drawing. The tolerance is 0.2 mm.
No overhang beyond the limit of 45°.
