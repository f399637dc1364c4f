7 fleeces graded. Fibers above 30.00 µm are coarse.

fleece     kg  fibers  mean µm  coarse  coarse %  undercoat                 outer coat
A       2.000       1    22.00       0      0.00  no split: too few fibers
B       2.000       1    24.00       0      0.00  no split: too few fibers
C       3.000       1    35.00       1    100.00  no split: too few fibers
D       2.000       1    36.00       1    100.00  no split: too few fibers
E       1.000       1    28.00       0      0.00  no split: too few fibers
F       1.000       1    27.00       0      0.00  no split: too few fibers
G       1.000       1    33.00       1    100.00  no split: too few fibers

soft: 1 lot of 1 wanted
lot     kg              mean µm         coarse %  undercoat %  fleeces
limits  4.000 to 5.000  at most 28.00   any       any
1       5.000           22.00 to 28.00  0.00      no split     A, B, E

lopi: 1 lot of 1 wanted
lot     kg              mean µm         coarse %        undercoat %  fleeces
limits  5.000 to 6.500  at least 27.00  any             any
2       6.000           27.00 to 36.00  0.00 to 100.00  no split     C, D, F

rug: 0 lots
lot     kg                mean µm  coarse %  undercoat %  fleeces
limits  50.000 to 60.000  any      any       any

1 fleece left over
G  suits lopi, rug
