Noodle bowl
88.0 mm tall and 194.0 mm wide, with a 4.5 mm wall, after shrinking by 13%
It holds 1,324 ml to the rim.

Start with 469,790 units of clay, about 893 g. A unit is 1 mm³, wet.
Lengths are in mm. No pull thins the wall by more than 30%.
Leave the floor 14.9 mm thick when you open it. The picture spreads it to 10.0 mm until shaping.
With the full floor, the last pull only reaches 115.7 mm.
Throw the rim 223.0 mm wide, and the inside 86.2 mm deep.

Stage                Height  Width  Wall  Thinned  In the pot  Trimmings
Center the lump        60.6  109.6                    469,790          0
Open it                60.6  110.7                    469,790          0
Widen the floor        44.1  136.4  27.8              469,790          0
Pull 1 of 5            53.3  136.4  20.6    26.2%     469,790          0
Pull 2 of 5            66.0  136.4  15.2    26.2%     469,790          0
Pull 3 of 5            83.4  136.4  11.2    26.2%     469,790          0
Pull 4 of 5           107.2  136.4   8.3    26.2%     469,790          0
Pull 5 of 5           139.5  136.4   6.1    26.2%     469,790          0
Rough out the shape   111.9  189.0                    469,790          0
Finish the shape      101.1  223.0   5.2              469,790          0
Trim the side         101.1  223.0   5.2              385,303     84,487
Hollow the foot       101.1  223.0   5.2              356,239    113,551
Dry and fire           88.0  194.0   4.5              356,239    113,551

Fired, it's within 0.02 mm of the drawing. The tolerance is 0.5 mm.
Warning: 1 overhang beyond the limit of 55°.
  8.0 to 18.5 mm: leans out up to 66.8°
