3 fleeces graded. Fibers above 30.00 µm are coarse.

fleece     kg  fibers  mean µm  coarse  coarse %  undercoat                 outer coat
Mjöll   2.000       2    22.00       0      0.00  no split: too few fibers
Móra    2.200       2    29.00       1     50.00  no split: too few fibers
Surtla  2.000       2    45.00       2    100.00  no split: too few fibers

soft: 1 lot
lot     kg              mean µm         coarse %       undercoat %  blend µm       blend coarse %  blend undercoat %  fleeces
limits  4.000 to 4.500  any             any            any          at most 26.00  any             any
1       4.200           22.00 to 29.00  0.00 to 50.00  no split     25.67          26.19           no split           Mjöll, Móra

1 fleece left over
Surtla  suits soft (in a blend)
