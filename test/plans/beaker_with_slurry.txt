Beaker
108.0 mm tall and 80.0 mm wide, with a 5.0 mm wall, after shrinking by 12%
It holds 377 ml to the rim.

Start with 268,500 units of clay, about 510 g. A unit is 1 mm³, wet.
Weigh out 537 g, to allow 5% for slurry.
Lengths are in mm. No pull thins the wall by more than 30%.
Leave the floor 11.4 mm thick when you open it.
Throw the rim 90.9 mm wide, and the inside 111.4 mm deep.

Stage                Height  Width  Wall  Thinned  In the pot  Trimmings
Center the lump        55.8   86.4                    268,500          0
Open it                55.8   88.1                    268,500          0
Widen the floor        49.4   90.9  23.9              268,500          0
Pull 1 of 5            57.4   90.9  17.9    24.9%     268,500          0
Pull 2 of 5            68.5   90.9  13.4    24.9%     268,500          0
Pull 3 of 5            83.7   90.9  10.1    25.0%     268,500          0
Pull 4 of 5           104.1   90.9   7.6    25.0%     268,500          0
Pull 5 of 5           131.5   90.9   5.7    25.0%     268,500          0
Rough out the shape   126.0   97.3                    268,500          0
Finish the shape      122.7  102.3   5.7              268,500          0
Trim the side         122.7   90.9   5.7              243,186     25,314
Hollow the foot       122.7   90.9   5.7              214,949     53,551
Dry and fire          108.0   80.0   5.0              214,949     53,551

Fired, it's within 0.01 mm of the drawing. The tolerance is 0.5 mm.
No overhang beyond the limit of 45°.
