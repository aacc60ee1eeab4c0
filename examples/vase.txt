name Bellied vase
wall 5       # mm, once it's fired
shrink 12    # percent
overhang 40  # degrees from upright

# height radius, in mm, from the foot up
0    36
6    36  corner
45   62
90   74
130  58
158  30
175  26
200  38
