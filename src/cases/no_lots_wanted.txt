3 fleeces graded. Fibers above 30.00 µm are coarse.

fleece     kg  fibers  mean µm  coarse  coarse %  undercoat                 outer coat
Móra    2.000       1    20.00       0      0.00  no split: too few fibers
Kolla   2.000       1    40.00       1    100.00  no split: too few fibers
Surtla  2.000       1    50.00       1    100.00  no split: too few fibers

lopi: 1 lot of 1 wanted
lot     kg              mean µm  coarse %  undercoat %  fleeces
limits  2.000 to 2.000  any      any       any
1       2.000           40.00    100.00    no split     Kolla

fine: 1 lot
lot     kg              mean µm        coarse %  undercoat %  fleeces
limits  2.000 to 2.000  at most 25.00  any       any
2       2.000           20.00          0.00      no split     Móra

rug: 0 lots of 0 wanted
lot     kg              mean µm         coarse %  undercoat %  fleeces
limits  2.000 to 2.000  at least 35.00  any       any

1 fleece left over
Surtla  suits lopi, rug
