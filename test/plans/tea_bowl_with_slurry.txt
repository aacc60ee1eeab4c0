Tea bowl
70.0 mm tall and 120.0 mm wide, with a 4.0 mm wall, after shrinking by 12%
It holds 457 ml to the rim.

Start with 185,055 units of clay, about 352 g. A unit is 1 mm³, wet.
Weigh out 704 g, to allow 50% for slurry.
Lengths are in mm. No pull thins the wall by more than 30%.
Leave the floor 9.1 mm thick when you open it. The picture spreads it to 6.4 mm until shaping.
With the full floor, the last pull only reaches 95.1 mm.
Throw the rim 136.4 mm wide, and the inside 70.5 mm deep.

Stage                Height  Width  Wall  Thinned  In the pot  Trimmings
Center the lump        44.5   80.3                    185,055          0
Open it                44.4   82.9                    185,055          0
Widen the floor        36.7   91.7  21.3              185,055          0
Pull 1 of 4            45.8   91.7  15.1    29.1%     185,055          0
Pull 2 of 4            58.9   91.7  10.7    29.1%     185,055          0
Pull 3 of 4            77.8   91.7   7.6    29.1%     185,055          0
Pull 4 of 4           104.5   91.7   5.4    29.1%     185,055          0
Rough out the shape    86.8  118.4                    185,055          0
Finish the shape       79.5  136.4   4.5              185,055          0
Trim the side          79.5  136.4   4.5              156,222     28,833
Hollow the foot        79.5  136.4   4.5              148,090     36,965
Dry and fire           70.0  120.0   4.0              148,090     36,965

Fired, it's within 0.02 mm of the drawing. The tolerance is 0.5 mm.
Warning: 1 overhang beyond the limit of 45°.
  6.0 to 18.7 mm: leans out up to 65°
