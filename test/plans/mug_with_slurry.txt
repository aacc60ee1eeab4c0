Porcelain mug
95.0 mm tall and 86.0 mm wide, with a 3.0 mm wall, after shrinking by 15%
It holds 396 ml to the rim.

Start with 168,391 units of clay, about 320 g. A unit is 1 mm³, wet.
Weigh out 356 g, to allow 10% for slurry.
Lengths are in mm. No pull thins the wall by more than 25%.
Leave the floor 9.4 mm thick when you open it.
Throw the rim 96.5 mm wide, and the inside 102.4 mm deep.

Stage                Height  Width  Wall  Thinned  In the pot  Trimmings
Center the lump        43.1   77.8                    168,391          0
Open it                43.1   79.5                    168,391          0
Widen the floor        38.3   82.4  20.6              168,391          0
Pull 1 of 6            43.9   82.4  15.8    23.5%     168,391          0
Pull 2 of 6            51.6   82.4  12.1    23.5%     168,391          0
Pull 3 of 6            61.9   82.4   9.2    23.5%     168,391          0
Pull 4 of 6            75.4   82.4   7.1    23.5%     168,391          0
Pull 5 of 6            93.3   82.4   5.4    23.5%     168,391          0
Pull 6 of 6           116.6   82.4   4.1    23.5%     168,391          0
Rough out the shape   113.4   93.2                    168,391          0
Finish the shape      111.8  101.2   3.5              168,391          0
Trim the side         111.8  101.2   3.5              162,480      5,911
Hollow the foot       111.8  101.2   3.5              146,764     21,627
Dry and fire           95.0   86.0   3.0              146,764     21,627

Fired, it's within 0.05 mm of the drawing. The tolerance is 0.5 mm.
No overhang beyond the limit of 60°.
