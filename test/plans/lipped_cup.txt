Lipped cup
98.0 mm tall and 88.0 mm wide, with a 4.0 mm wall, after shrinking by 12%
It holds 368 ml to the rim.

Start with 204,274 units of clay, about 388 g. A unit is 1 mm³, wet.
Lengths are in mm. No pull thins the wall by more than 30%.
Leave the floor 9.1 mm thick when you open it.
Throw the rim 100.0 mm wide, and the inside 102.3 mm deep.

Stage                Height  Width  Wall  Thinned  In the pot  Trimmings
Center the lump        45.9   83.0                    204,274          0
Open it                45.9   85.0                    204,274          0
Widen the floor        38.4   90.9  22.8              204,274          0
Pull 1 of 5            45.6   90.9  16.5    27.4%     204,274          0
Pull 2 of 5            56.1   90.9  12.0    27.4%     204,274          0
Pull 3 of 5            70.7   90.9   8.7    27.4%     204,274          0
Pull 4 of 5            91.1   90.9   6.3    27.4%     204,274          0
Pull 5 of 5           119.2   90.9   4.6    27.4%     204,274          0
Rough out the shape   114.2   96.0                    204,274          0
Finish the shape      111.4  100.0   4.5              204,274          0
Trim the side         111.4  100.0   4.5              186,726     17,548
Hollow the foot       111.4  100.0   4.5              162,826     41,448
Dry and fire           98.0   88.0   4.0              162,826     41,448

Fired, it's within 0.07 mm of the drawing. The tolerance is 0.5 mm.
Warning: 1 overhang beyond the limit of 45°.
  97.8 to 98.0 mm: leans out up to 45.8°
