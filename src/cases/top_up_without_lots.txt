4 fleeces graded. Fibers above 30.00 µm are coarse.

fleece     kg  fibers  mean µm  coarse  coarse %  undercoat                 outer coat
A       1.000       1    20.00       0      0.00  no split: too few fibers
B       2.500       1    22.00       0      0.00  no split: too few fibers
C       2.000       1    24.00       0      0.00  no split: too few fibers
D       2.000       1    45.00       1    100.00  no split: too few fibers

rug: 0 lots
lot     kg              mean µm         coarse %  undercoat %  fleeces
limits  5.000 to 8.000  at least 40.00  any       any

none: 0 lots of 0 wanted
lot     kg              mean µm  coarse %  undercoat %  fleeces
limits  1.000 to 8.000  any      any       any

soft: 1 lot of 1 wanted
lot     kg              mean µm         coarse %  undercoat %  fleeces
limits  3.500 to 5.500  at most 26.00   any       any
1       5.500           20.00 to 24.00  0.00      no split     A, B, C

1 fleece left over
D  suits rug, none
