Wide bowl
90.0 mm tall and 300.0 mm wide, with a 5.0 mm wall, after shrinking by 12%
It holds 2,974 ml to the rim.

Start with 959,678 units of clay, about 1,823 g. A unit is 1 mm³, wet.
Lengths are in mm. No pull thins the wall by more than 30%.
Leave the floor 15.9 mm thick when you open it. The picture spreads it to 9.3 mm until shaping.
With the full floor, the last pull only reaches 174.0 mm.
Throw the rim 340.9 mm wide, and the inside 86.4 mm deep.

Stage                Height  Width  Wall  Thinned  In the pot  Trimmings
Center the lump        76.9  139.0                    959,678          0
Open it                76.9  140.0                    959,678          0
Widen the floor        53.5  177.2  37.8              959,678          0
Pull 1 of 5            67.1  177.2  26.7    29.2%     959,678          0
Pull 2 of 5            87.0  177.2  18.9    29.2%     959,678          0
Pull 3 of 5           115.4  177.2  13.4    29.2%     959,678          0
Pull 4 of 5           155.7  177.2   9.5    29.2%     959,678          0
Pull 5 of 5           212.9  177.2   6.7    29.2%     959,678          0
Rough out the shape   123.8  279.4                    959,678          0
Finish the shape      102.3  340.9   5.7              959,678          0
Trim the side         102.3  340.9   5.6              708,408    251,270
Hollow the foot       102.3  340.9   5.6              682,475    277,203
Dry and fire           90.0  300.0   5.0              682,475    277,203

Fired, it's within 0.09 mm of the drawing. The tolerance is 0.5 mm.
Warning: 1 overhang beyond the limit of 45°.
  14.0 to 51.1 mm: leans out up to 88°
