# Lattice smocking. Diagonal ties lean one way and then the other, which weaves the folds together.
repeat 2 x 2
spacing 20mm
tie 0,0 1,1
tie 2,1 1,2
