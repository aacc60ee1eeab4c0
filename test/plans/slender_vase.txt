Bud vase
300.0 mm tall and 40.0 mm wide, with a 5.0 mm wall, after shrinking by 12%
It holds 202 ml to the rim.

Start with 285,947 units of clay, about 543 g. A unit is 1 mm³, wet.
Lengths are in mm. No pull thins the wall by more than 30%.
Leave the floor 14.8 mm thick when you open it. The picture opens it to 10.8 mm, which is too thin.
Throw the rim 45.5 mm wide, and the inside 326.1 mm deep.

Stage                Height  Width  Wall  Thinned  In the pot  Trimmings
Center the lump       104.9   65.0                    285,947          0
Open it               104.9   65.4                    285,947          0
Widen the floor       197.7   45.5  14.8              285,947          0
Pull 1 of 3           235.6   45.5  10.7    27.3%     285,947          0
Pull 2 of 3           292.8   45.5   7.8    27.3%     285,947          0
Pull 3 of 3           374.3   45.5   5.7    27.3%     285,947          0
Rough out the shape   352.2   52.0                    285,947          0
Finish the shape      340.9   56.8   5.7              285,947          0
Trim the side         340.9   45.5   5.7              255,526     30,421
Hollow the foot       340.9   45.5   5.7              245,153     40,794
Dry and fire          300.0   40.0   5.0              245,153     40,794

Fired, it's within 0.01 mm of the drawing. The tolerance is 0.5 mm.
No overhang beyond the limit of 45°.
