Deep ridges
120.0 mm tall and 124.0 mm wide, with a 3.0 mm wall, after shrinking by 12%
It holds 800 ml to the rim.

Start with 583,132 units of clay, about 1,108 g. A unit is 1 mm³, wet.
Lengths are in mm. No pull thins the wall by more than 30%.
Leave the floor 6.8 mm thick when you open it.
Throw the rim 113.6 mm wide, and the inside 129.5 mm deep.

Stage                Height  Width  Wall  Thinned  In the pot  Trimmings
Center the lump        77.5  108.0                    583,132          0
Open it                77.5  109.9                    583,132          0
Widen the floor        76.7  113.6  26.6              583,132          0
Pull 1 of 6            95.1  113.6  19.3    27.5%     583,132          0
Pull 2 of 6           121.5  113.6  14.0    27.5%     583,132          0
Pull 3 of 6           158.5  113.6  10.1    27.5%     583,132          0
Pull 4 of 6           209.8  113.6   7.3    27.5%     583,132          0
Pull 5 of 6           280.9  113.6   5.3    27.5%     583,132          0
Pull 6 of 6           379.2  113.6   3.9    27.5%     583,132          0
Rough out the shape   186.7  129.4                    583,132          0
Finish the shape      136.4  140.9   3.3              583,132          0
Trim the side         136.4  140.9   3.3              566,815     16,317
Hollow the foot       136.4  140.9   3.3              536,263     46,869
Dry and fire          120.0  124.0   2.9              536,263     46,869

Fired, it's within 0.01 mm of the drawing. The tolerance is 0.5 mm.
Warning: 60 overhangs beyond the limit of 45°.
  0.0 to 2.0 mm: leans out up to 80.6°
  2.0 to 4.0 mm: leans in up to 80.6°
  4.0 to 6.0 mm: leans out up to 80.6°
  6.0 to 8.0 mm: leans in up to 80.6°
  8.0 to 10.0 mm: leans out up to 80.6°
  10.0 to 12.0 mm: leans in up to 80.6°
  12.0 to 14.0 mm: leans out up to 80.6°
  14.0 to 16.0 mm: leans in up to 80.6°
  16.0 to 18.0 mm: leans out up to 80.6°
  18.0 to 20.0 mm: leans in up to 80.6°
  20.0 to 22.0 mm: leans out up to 80.6°
  22.0 to 24.0 mm: leans in up to 80.6°
  24.0 to 26.0 mm: leans out up to 80.6°
  26.0 to 28.0 mm: leans in up to 80.6°
  28.0 to 30.0 mm: leans out up to 80.6°
  30.0 to 32.0 mm: leans in up to 80.6°
  32.0 to 34.0 mm: leans out up to 80.6°
  34.0 to 36.0 mm: leans in up to 80.6°
  36.0 to 38.0 mm: leans out up to 80.6°
  38.0 to 40.0 mm: leans in up to 80.6°
  40.0 to 42.0 mm: leans out up to 80.6°
  42.0 to 44.0 mm: leans in up to 80.6°
  44.0 to 46.0 mm: leans out up to 80.6°
  46.0 to 48.0 mm: leans in up to 80.6°
  48.0 to 50.0 mm: leans out up to 80.6°
  50.0 to 52.0 mm: leans in up to 80.6°
  52.0 to 54.0 mm: leans out up to 80.6°
  54.0 to 56.0 mm: leans in up to 80.6°
  56.0 to 58.0 mm: leans out up to 80.6°
  58.0 to 60.0 mm: leans in up to 80.6°
  60.0 to 62.0 mm: leans out up to 80.6°
  62.0 to 64.0 mm: leans in up to 80.6°
  64.0 to 66.0 mm: leans out up to 80.6°
  66.0 to 68.0 mm: leans in up to 80.6°
  68.0 to 70.0 mm: leans out up to 80.6°
  70.0 to 72.0 mm: leans in up to 80.6°
  72.0 to 74.0 mm: leans out up to 80.6°
  74.0 to 76.0 mm: leans in up to 80.6°
  76.0 to 78.0 mm: leans out up to 80.6°
  78.0 to 80.0 mm: leans in up to 80.6°
  80.0 to 82.0 mm: leans out up to 80.6°
  82.0 to 84.0 mm: leans in up to 80.6°
  84.0 to 86.0 mm: leans out up to 80.6°
  86.0 to 88.0 mm: leans in up to 80.6°
  88.0 to 90.0 mm: leans out up to 80.6°
  90.0 to 92.0 mm: leans in up to 80.6°
  92.0 to 94.0 mm: leans out up to 80.6°
  94.0 to 96.0 mm: leans in up to 80.6°
  96.0 to 98.0 mm: leans out up to 80.6°
  98.0 to 100.0 mm: leans in up to 80.6°
  100.0 to 102.0 mm: leans out up to 80.6°
  102.0 to 104.0 mm: leans in up to 80.6°
  104.0 to 106.0 mm: leans out up to 80.6°
  106.0 to 108.0 mm: leans in up to 80.6°
  108.0 to 110.0 mm: leans out up to 80.6°
  110.0 to 112.0 mm: leans in up to 80.6°
  112.0 to 114.0 mm: leans out up to 80.6°
  114.0 to 116.0 mm: leans in up to 80.6°
  116.0 to 118.0 mm: leans out up to 80.6°
  118.0 to 120.0 mm: leans in up to 80.6°
