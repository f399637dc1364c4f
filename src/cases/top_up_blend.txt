3 fleeces graded. Fibers above 30.00 µm are coarse.

fleece     kg  fibers  mean µm  coarse  coarse %  undercoat                 outer coat
Mjöll   2.000       2    22.00       0      0.00  no split: too few fibers
Móra    2.200       2    29.00       1     50.00  no split: too few fibers
Grána   0.800       2    24.00       0      0.00  no split: too few fibers

soft: 1 lot
lot     kg              mean µm         coarse %       undercoat %  blend µm       blend coarse %  blend undercoat %  fleeces
limits  4.000 to 5.000  any             any            any          at most 26.00  any             any
1       5.000           22.00 to 29.00  0.00 to 50.00  no split     25.40          22.00           no split           Mjöll, Móra, Grána

0 fleeces left over
