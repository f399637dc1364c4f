1 fleece graded. Fibers above 30.00 µm are coarse.

fleece     kg  fibers  mean µm  coarse  coarse %  undercoat                 outer coat
Móra    2.000       1    20.00       0      0.00  no split: too few fibers

lopi: 1 lot of 4,000 wanted
lot     kg              mean µm  coarse %  undercoat %  fleeces
limits  2.000 to 2.000  any      any       any
1       2.000           20.00    0.00      no split     Móra

rug: 0 lots of 999 wanted
lot     kg              mean µm  coarse %  undercoat %  fleeces
limits  2.000 to 2.000  any      any       any

0 fleeces left over
