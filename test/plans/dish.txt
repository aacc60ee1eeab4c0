Dish
22.0 mm tall and 120.0 mm wide, with a 5.0 mm wall, after shrinking by 10%
It holds 101 ml to the rim.

Start with 162,629 units of clay, about 309 g. A unit is 1 mm³, wet.
Lengths are in mm. No pull thins the wall by more than 30%.
Leave the floor 11.1 mm thick when you open it.
Throw the rim 133.3 mm wide, and the inside 13.3 mm deep.

Stage                Height  Width  Wall  Thinned  In the pot  Trimmings
Center the lump        42.6   76.9                    162,629          0
Open it                42.6   76.9                    162,629          0
Widen the floor        22.9  111.1  10.6              162,629          0
Pull 1 of 2            25.5  111.1   8.1    23.9%     162,629          0
Pull 2 of 2            29.0  111.1   6.2    23.9%     162,629          0
Rough out the shape    26.2  123.8                    162,629          0
Finish the shape       24.4  133.3   5.6              162,629          0
Trim the side          24.4  133.3   5.6              148,798     13,831
Hollow the foot        24.4  133.3   5.6              105,165     57,464
Dry and fire           22.0  120.0   5.0              105,165     57,464

Fired, it's within 0.01 mm of the drawing. The tolerance is 0.5 mm.
No overhang beyond the limit of 45°.
