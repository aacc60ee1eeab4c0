Cake stand
70.0 mm tall and 320.0 mm wide, with a 4.0 mm wall, after shrinking by 12%
It holds 235 ml to the rim.

Start with 695,465 units of clay, about 1,321 g. A unit is 1 mm³, wet.
Lengths are in mm. No pull thins the wall by more than 30%.
Leave the floor 61.4 mm thick when you open it. The picture spreads it to 21.4 mm until shaping.
With the full floor, no clay is left for a wall that wide.
Throw the rim 363.6 mm wide, and the inside 18.2 mm deep.

Stage                Height  Width  Wall  Thinned  In the pot  Trimmings
Center the lump        69.1  124.9                    695,465          0
Open it                69.1  124.9                    695,465          0
Widen the floor        57.4  136.4  32.6              695,465          0
Pull 1 of 6            66.3  136.4  24.2    26.0%     695,465          0
Pull 2 of 6            78.9  136.4  17.9    26.0%     695,465          0
Pull 3 of 6            96.2  136.4  13.2    26.0%     695,465          0
Pull 4 of 6           119.7  136.4   9.8    26.0%     695,465          0
Pull 5 of 6           151.5  136.4   7.2    26.0%     695,465          0
Pull 6 of 6           194.7  136.4   5.4    26.0%     695,465          0
Rough out the shape    62.1  284.8                    695,465          0
Finish the shape       79.5  363.6   4.5              695,465          0
Trim the side          79.5  363.6   4.5              472,477    222,988
Hollow the foot        79.5  363.6   4.5              467,757    227,708
Dry and fire           70.0  320.0   4.0              467,757    227,708

Fired, it's within 0.01 mm of the drawing. The tolerance is 0.5 mm.
Warning: 1 overhang beyond the limit of 45°.
  54.0 to 70.0 mm: leans out up to 83.5°
