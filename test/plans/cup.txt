Cup
80.0 mm tall and 80.0 mm wide, with a 5.0 mm wall, after shrinking by 12%
It holds 207 ml to the rim.

Start with 167,176 units of clay, about 318 g. A unit is 1 mm³, wet.
Lengths are in mm. No pull thins the wall by more than 30%.
Leave the floor 11.4 mm thick when you open it.
Throw the rim 90.9 mm wide, and the inside 79.5 mm deep.

Stage                Height  Width  Wall  Thinned  In the pot  Trimmings
Center the lump        61.7   64.8                    167,176          0
Open it                61.7   65.5                    167,176          0
Widen the floor        51.8   68.2  20.3              167,176          0
Pull 1 of 4            59.1   68.2  15.3    24.3%     167,176          0
Pull 2 of 4            69.5   68.2  11.6    24.3%     167,176          0
Pull 3 of 4            83.6   68.2   8.8    24.3%     167,176          0
Pull 4 of 4           102.5   68.2   6.6    24.3%     167,176          0
Rough out the shape    95.1   81.5                    167,176          0
Finish the shape       90.9   90.9   5.7              167,176          0
Trim the side          90.9   90.9   5.7              150,897     16,279
Hollow the foot        90.9   90.9   5.7              136,490     30,686
Dry and fire           80.0   80.0   5.0              136,490     30,686

Fired, it's within 0.01 mm of the drawing. The tolerance is 0.5 mm.
No overhang beyond the limit of 45°.
