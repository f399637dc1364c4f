3 fleeces graded. Fibers above 30.00 µm are coarse.

fleece     kg  fibers  mean µm  coarse  coarse %  undercoat                 outer coat
A       2.000       1    22.00       0      0.00  no split: too few fibers
B       2.000       1    40.00       1    100.00  no split: too few fibers
C       2.000       1    29.00       0      0.00  no split: too few fibers

rug: 1 lot of 1 wanted
lot     kg              mean µm  coarse %  undercoat %  fleeces
limits  2.000 to 2.000  any      any       any
1       2.000           40.00    100.00    no split     B

soft: 1 lot
lot     kg              mean µm         coarse %  undercoat %  blend µm       blend coarse %  blend undercoat %  fleeces
limits  4.000 to 4.000  at most 35.00   any       any          at most 26.00  any             any
2       4.000           22.00 to 29.00  0.00      no split     25.50          0.00            no split           A, C

0 fleeces left over
