4 fleeces graded. Fibers above 30.00 µm are coarse.

fleece     kg  fibers  mean µm  coarse  coarse %  undercoat                 outer coat
Mjöll   2.000       2    22.00       0      0.00  no split: too few fibers
Móra    2.200       2    24.00       0      0.00  no split: too few fibers
Botna   1.800       2    25.00       0      0.00  no split: too few fibers
Grána   1.000       2    21.00       0      0.00  no split: too few fibers

soft: 1 lot
lot     kg              mean µm         coarse %  undercoat %  fleeces
limits  4.000 to 6.000  at most 26.00   any       any
1       6.000           22.00 to 25.00  0.00      no split     Mjöll, Móra, Botna

1 fleece left over
Grána  suits soft
