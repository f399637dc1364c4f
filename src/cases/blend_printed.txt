3 fleeces graded. Fibers above 30.00 µm are coarse.

fleece     kg  fibers  mean µm  coarse  coarse %  undercoat                 outer coat
A       2.000       1    26.00       0      0.00  no split: too few fibers
B       1.500       1    20.00       0      0.00  no split: too few fibers
C       1.500       1    20.01       0      0.00  no split: too few fibers

each: 0 lots
lot     kg              mean µm        coarse %  undercoat %  fleeces
limits  2.000 to 2.000  at most 26.00  any       any

printed: 1 lot
lot     kg              mean µm  coarse %  undercoat %  blend µm        blend coarse %  blend undercoat %  fleeces
limits  2.000 to 2.000  any      any       any          26.00 to 26.00  any             any
1       2.000           26.00    0.00      no split     26.00           0.00            no split           A

half: 1 lot
lot     kg              mean µm         coarse %  undercoat %  blend µm        blend coarse %  blend undercoat %  fleeces
limits  3.000 to 3.000  any             any       any          at least 20.00  any             any
2       3.000           20.00 to 20.01  0.00      no split     20.01           0.00            no split           B, C

0 fleeces left over
