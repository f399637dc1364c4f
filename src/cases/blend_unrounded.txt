4 fleeces graded. Fibers above 30.00 µm are coarse.

fleece     kg  fibers  mean µm  coarse  coarse %  undercoat                 outer coat
A       3.000       1    24.00       0      0.00  no split: too few fibers
B       1.000       5    32.00       5    100.00  no split: too few fibers
C       6.000       1    24.00       0      0.00  no split: too few fibers
D       2.001       1    32.00       1    100.00  no split: too few fibers

over: 0 lots
lot     kg              mean µm  coarse %  undercoat %  blend µm       blend coarse %  blend undercoat %  fleeces
limits  8.001 to 8.001  any      any       any          at most 26.00  any             any

just: 1 lot
lot     kg              mean µm         coarse %        undercoat %  blend µm       blend coarse %  blend undercoat %  fleeces
limits  4.000 to 4.000  any             any             any          at most 26.00  any             any
1       4.000           24.00 to 32.00  0.00 to 100.00  no split     26.00          25.00           no split           A, B

2 fleeces left over
C  suits over
D  suits over (in a blend), just (in a blend)
