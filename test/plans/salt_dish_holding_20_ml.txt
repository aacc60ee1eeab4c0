Salt dish
13.0 mm tall and 104.0 mm wide, with a 5.0 mm wall, after shrinking by 12%
It holds 20 ml to the rim.
Sized to 130% of the drawing.

Start with 144,494 units of clay, about 275 g. A unit is 1 mm³, wet.
Lengths are in mm. No pull thins the wall by more than 30%.
Leave the floor 11.4 mm thick when you open it.
Throw the rim 118.2 mm wide, and the inside 3.4 mm deep.

Stage                Height  Width  Wall  Thinned  In the pot  Trimmings
Center the lump        40.9   74.0                    144,494          0
Open it                40.9   74.0                    144,494          0
Widen the floor        15.0  118.2   8.1              144,494          0
Pull 1 of 2            15.4  118.2   6.8    16.5%     144,494          0
Pull 2 of 2            16.0  118.2   5.7    16.5%     144,494          0
Rough out the shape    15.3  124.6                    144,494          0
Finish the shape       14.8  129.5   5.7              144,494          0
Trim the side          14.8  118.2   5.7              131,500     12,994
Hollow the foot        14.8  118.2   5.7               80,581     63,913
Dry and fire           13.0  104.0   5.0               80,581     63,913

Fired, it's within 0.01 mm of the drawing. The tolerance is 0.5 mm.
No overhang beyond the limit of 45°.

The points at this size:
  0.0 52.0
  13.0 52.0
