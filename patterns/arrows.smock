# Arrowheads. Each knot draws three dots together, and the rows are offset by half a repeat.
repeat 4 x 2
spacing 1/2in
tie 0,0 1,1 2,0
tie 2,1 3,2 4,1
