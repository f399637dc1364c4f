6 fleeces graded. Fibers above 30.00 µm are coarse.

fleece     kg  fibers  mean µm  coarse  coarse %  undercoat                 outer coat
A       2.000       1    22.00       0      0.00  no split: too few fibers
B       2.200       1    24.00       0      0.00  no split: too few fibers
C       1.801       1    25.00       0      0.00  no split: too few fibers
D       1.000       1    40.00       1    100.00  no split: too few fibers
E       1.100       1    23.00       0      0.00  no split: too few fibers
F       0.700       1    21.00       0      0.00  no split: too few fibers

soft: 1 lot of 1 wanted
lot     kg              mean µm         coarse %  undercoat %  fleeces
limits  4.000 to 6.000  at most 26.00   any       any
1       6.000           21.00 to 24.00  0.00      no split     A, B, E, F

2 fleeces left over
C  suits soft
D  suits no yarn
