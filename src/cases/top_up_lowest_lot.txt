7 fleeces graded. Fibers above 30.00 µm are coarse.

fleece     kg  fibers  mean µm  coarse  coarse %  undercoat                 outer coat
A       3.000       1    22.00       0      0.00  no split: too few fibers
B       2.000       1    24.00       0      0.00  no split: too few fibers
C       2.000       1    23.00       0      0.00  no split: too few fibers
D       2.000       1    25.00       0      0.00  no split: too few fibers
E       1.500       1    21.00       0      0.00  no split: too few fibers
F       0.500       1    26.00       0      0.00  no split: too few fibers
G       0.600       1    20.00       0      0.00  no split: too few fibers

plain: 2 lots
lot     kg              mean µm         coarse %  undercoat %  fleeces
limits  4.000 to 6.000  any             any       any
1       5.500           22.00 to 26.00  0.00      no split     A, B, F
2       5.500           21.00 to 25.00  0.00      no split     C, D, E

1 fleece left over
G  suits plain
