Cone
55.5 mm tall and 171.0 mm wide, with a 5.0 mm wall, after shrinking by 12%
It holds 467 ml to the rim.

Start with 250,484 units of clay, about 476 g. A unit is 1 mm³, wet.
Lengths are in mm. No pull thins the wall by more than 30%.
Leave the floor 11.4 mm thick when you open it. The picture spreads it to 7.3 mm until shaping.
With the full floor, the last pull only reaches 74.5 mm.
Throw the rim 194.3 mm wide, and the inside 51.7 mm deep.

Stage                Height  Width  Wall  Thinned  In the pot  Trimmings
Center the lump        49.2   88.8                    250,484          0
Open it                49.2   90.8                    250,484          0
Widen the floor        36.7  111.6  21.6              250,484          0
Pull 1 of 4            44.4  111.6  16.1    25.3%     250,484          0
Pull 2 of 4            55.0  111.6  12.0    25.3%     250,484          0
Pull 3 of 4            69.3  111.6   9.0    25.3%     250,484          0
Pull 4 of 4            88.5  111.6   6.7    25.3%     250,484          0
Rough out the shape    69.8  162.4                    250,484          0
Finish the shape       63.1  194.3   5.7              250,484          0
Trim the side          63.1  194.3   5.7              232,512     17,972
Hollow the foot        63.1  194.3   5.7              218,105     32,379
Dry and fire           55.5  171.0   5.0              218,105     32,379

Fired, it's within 0.01 mm of the drawing. The tolerance is 0.5 mm.
No overhang beyond the limit of 45°.
