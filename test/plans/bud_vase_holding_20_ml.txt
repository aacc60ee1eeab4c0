Bud vase
121.2 mm tall and 80.8 mm wide, with a 6.0 mm wall, after shrinking by 12%
It holds 158 ml to the rim.
Sized to 101% of the drawing.

Start with 257,436 units of clay, about 489 g. A unit is 1 mm³, wet.
Lengths are in mm. No pull thins the wall by more than 30%.
Leave the floor 13.6 mm thick when you open it.
Throw the rim 45.9 mm wide, and the inside 124.1 mm deep.

Stage                Height  Width  Wall  Thinned  In the pot  Trimmings
Center the lump        52.4   87.2                    257,436          0
Open it                52.4   88.1                    257,436          0
Widen the floor        44.5   91.8  25.2              257,436          0
Pull 1 of 4            51.6   91.8  18.2    27.9%     257,436          0
Pull 2 of 4            62.0   91.8  13.1    27.9%     257,436          0
Pull 3 of 4            76.6   91.8   9.5    27.9%     257,436          0
Pull 4 of 4            97.2   91.8   6.8    27.9%     257,436          0
Rough out the shape   100.3   99.6                    257,436          0
Finish the shape      137.7  105.5   6.8              257,436          0
Trim the side         137.7   91.8   6.8              226,840     30,596
Hollow the foot       137.7   91.8   6.8              194,267     63,169
Dry and fire          121.2   80.8   6.0              194,267     63,169

Fired, it's within 0.05 mm of the drawing. The tolerance is 0.5 mm.
Warning: 1 overhang beyond the limit of 45°.
  68.8 to 79.9 mm: leans in up to 49.2°

The points at this size:
  0.0 40.4
  60.6 30.3
  90.9 6.1
  121.2 20.2
