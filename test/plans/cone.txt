Cone
70.0 mm tall and 180.0 mm wide, with a 4.0 mm wall, after shrinking by 0%
It holds 661 ml to the rim.

Start with 152,586 units of clay, about 290 g. A unit is 1 mm³, wet.
Lengths are in mm. No pull thins the wall by more than 30%.
Leave the floor 7.0 mm thick when you open it. The picture spreads it to 3.1 mm until shaping.
With the full floor, the last pull only reaches 79.5 mm.
Throw the rim 180.0 mm wide, and the inside 63.0 mm deep.

Stage                Height  Width  Wall  Thinned  In the pot  Trimmings
Center the lump        41.7   75.3                    152,586          0
Open it                41.7   78.3                    152,586          0
Widen the floor        29.0   97.8  20.6              152,586          0
Pull 1 of 5            35.6   97.8  15.4    25.6%     152,586          0
Pull 2 of 5            44.8   97.8  11.4    25.6%     152,586          0
Pull 3 of 5            57.2   97.8   8.5    25.6%     152,586          0
Pull 4 of 5            74.1   97.8   6.3    25.6%     152,586          0
Pull 5 of 5            96.8   97.8   4.7    25.6%     152,586          0
Rough out the shape    76.4  148.7                    152,586          0
Finish the shape       70.0  180.0   4.0              152,586          0
Trim the side          70.0  180.0   4.0              142,983      9,603
Dry and fire           70.0  180.0   4.0              142,983      9,603

Fired, it's within 0.01 mm of the drawing. The tolerance is 0.5 mm.
No overhang beyond the limit of 45°.
