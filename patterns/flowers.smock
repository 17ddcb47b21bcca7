# Four dots make each flower. The dots between the flowers are left loose.
repeat 3 x 3
spacing 15mm
tie 1,1 2,1 2,2 1,2
