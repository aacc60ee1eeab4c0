Tapered vase
280.0 mm tall and 60.0 mm wide, with a 5.0 mm wall, after shrinking by 12%
It holds 396 ml to the rim.

Start with 321,609 units of clay, about 611 g. A unit is 1 mm³, wet.
Lengths are in mm. No pull thins the wall by more than 30%.
Leave the floor 11.4 mm thick when you open it. The picture opens it to 3.9 mm, which is too thin. The picture spreads it to 7.2 mm until shaping.
With the full floor, the last pull only reaches 341.7 mm.
Throw the rim 68.2 mm wide, and the inside 306.8 mm deep.

Stage                Height  Width  Wall  Thinned  In the pot  Trimmings
Center the lump       109.1   67.6                    321,609          0
Open it               109.1   68.1                    321,609          0
Widen the floor       184.8   49.8  16.7              321,609          0
Pull 1 of 3           219.8   49.8  12.3    26.2%     321,609          0
Pull 2 of 3           272.3   49.8   9.1    26.2%     321,609          0
Pull 3 of 3           346.5   49.8   6.7    26.2%     321,609          0
Rough out the shape   326.0   60.6                    321,609          0
Finish the shape      318.2   68.2   5.7              321,609          0
Trim the side         318.2   68.2   5.7              304,222     17,387
Hollow the foot       318.2   68.2   5.7              303,092     18,517
Dry and fire          280.0   60.0   5.0              303,092     18,517

Fired, it's within 0.02 mm of the drawing. The tolerance is 0.5 mm.
No overhang beyond the limit of 45°.
