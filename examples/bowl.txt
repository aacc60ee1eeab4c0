name Noodle bowl
wall 4.5
shrink 13
foot 7
floor 6
overhang 55

0    34
8    35  corner
20   56
45   80
70   91
88   97
