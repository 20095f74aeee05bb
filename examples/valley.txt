# A made-up valley: a ring of towns, two spurs off it, and an island with its own supply.
#
#        name      MW put in
junction Dam          0  reference
junction Crossing   -40
junction Mill       -65
junction Market    -110
junction Works      -90
junction Ridge      -15
junction Pass         0
junction Windfarm    75
junction Shore      -20
junction Quay       -30
junction Harbor     -45
junction Diesel       0  reference
junction Village     -4

#    from      to        reactance  rating
line Dam       Crossing  0.04       180
line Dam       Crossing  0.04       180
line Dam       Works     0.11       180
line Crossing  Mill      0.09       150
line Mill      Market    0.07       150
line Market    Works     0.06       150
line Works     Crossing  0.13
line Mill      Ridge     0.21
line Ridge     Pass      0.17
line Pass      Windfarm  0.12
line Market    Shore     0.15       120
line Shore     Quay      0.08
line Quay      Harbor    0.05
line Diesel    Village   0.35
