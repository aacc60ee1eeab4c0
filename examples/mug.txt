name Porcelain mug
wall 3
shrink 15
floor 5
foot 3
thinning 25
overhang 60

0    35
3    35  corner
10   41
35   43
75   39
95   41
