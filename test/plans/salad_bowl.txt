Salad bowl
110.0 mm tall and 300.0 mm wide, with a 6.0 mm wall, after shrinking by 12%
It holds 3,919 ml to the rim.

Start with 1,178,487 units of clay, about 2,239 g. A unit is 1 mm³, wet.
Lengths are in mm. No pull thins the wall by more than 30%.
Leave the floor 13.6 mm thick when you open it. The picture spreads it to 7.8 mm until shaping.
With the full floor, the last pull only reaches 171.1 mm.
Throw the rim 340.9 mm wide, and the inside 111.4 mm deep.

Stage                Height  Width  Wall  Thinned  In the pot  Trimmings
Center the lump        82.4  148.9                  1,178,487          0
Open it                82.4  149.9                  1,178,487          0
Widen the floor        56.1  198.3  38.7            1,178,487          0
Pull 1 of 5            69.9  198.3  28.3    27.0%   1,178,487          0
Pull 2 of 5            89.2  198.3  20.7    27.0%   1,178,487          0
Pull 3 of 5           115.8  198.3  15.1    27.0%   1,178,487          0
Pull 4 of 5           152.5  198.3  11.0    27.0%   1,178,487          0
Pull 5 of 5           202.8  198.3   8.0    27.0%   1,178,487          0
Rough out the shape   144.9  285.7                  1,178,487          0
Finish the shape      125.0  340.9   6.8            1,178,487          0
Trim the side         125.0  340.9   6.8              969,915    208,572
Hollow the foot       125.0  340.9   6.8              927,843    250,644
Dry and fire          110.0  300.0   6.0              927,843    250,644

Fired, it's within 0.03 mm of the drawing. The tolerance is 0.5 mm.
Warning: 1 overhang beyond the limit of 45°.
  10.0 to 47.5 mm: leans out up to 75.6°
