Cyl
150.0 mm tall and 90.0 mm wide, with a 6.0 mm wall, after shrinking by 12%
It holds 688 ml to the rim.

Start with 429,631 units of clay, about 816 g. A unit is 1 mm³, wet.
Lengths are in mm. No pull thins the wall by more than 30%.
Leave the floor 6.8 mm thick when you open it.
Throw the rim 102.3 mm wide, and the inside 163.6 mm deep.

Stage                Height  Width  Wall  Thinned  In the pot  Trimmings
Center the lump        70.5   97.2                    429,631          0
Open it                70.5   99.4                    429,631          0
Widen the floor        64.5  102.3  27.3              429,631          0
Pull 1 of 4            80.0  102.3  19.3    29.3%     429,631          0
Pull 2 of 4           103.2  102.3  13.6    29.3%     429,631          0
Pull 3 of 4           136.6  102.3   9.6    29.3%     429,631          0
Pull 4 of 4           184.3  102.3   6.8    29.3%     429,631          0
Rough out the shape   175.3  110.0                    429,631          0
Finish the shape      170.5  115.9   6.8              429,631          0
Trim the side         170.5  102.3   6.8              390,585     39,046
Dry and fire          150.0   90.0   6.0              390,585     39,046

Fired, it's within 0.01 mm of the drawing. The tolerance is 0.5 mm.
No overhang beyond the limit of 45°.
