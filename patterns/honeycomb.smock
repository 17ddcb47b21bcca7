# The classic honeycomb. Pairs of dots are tied, and every other row is offset by one.
repeat 2 x 2
spacing 10mm x 15mm
tie 0,0 1,0
tie 1,1 2,1  # Column 2 is the first column of the next repeat.
