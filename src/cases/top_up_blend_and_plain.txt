5 fleeces graded. Fibers above 30.00 µm are coarse.

fleece     kg  fibers  mean µm  coarse  coarse %  undercoat                 outer coat
A       4.000       1    25.00       0      0.00  no split: too few fibers
B       4.000       1    22.00       0      0.00  no split: too few fibers
C       1.000       1    34.00       1    100.00  no split: too few fibers
D       1.000       1    30.00       0      0.00  no split: too few fibers
E       0.500       1    24.00       0      0.00  no split: too few fibers

soft: 1 lot of 1 wanted
lot     kg              mean µm         coarse %  undercoat %  blend µm       blend coarse %  blend undercoat %  fleeces
limits  4.000 to 5.000  at least 24.00  any       any          at most 26.00  any             any
1       5.000           25.00 to 30.00  0.00      no split     26.00          0.00            no split           A, D

plain: 1 lot of 1 wanted
lot     kg              mean µm         coarse %        undercoat %  fleeces
limits  4.000 to 5.000  any             any             any
2       5.000           22.00 to 34.00  0.00 to 100.00  no split     B, C

1 fleece left over
E  suits soft, plain
