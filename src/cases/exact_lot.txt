5 fleeces graded. Fibers above 30.00 µm are coarse.

fleece     kg  fibers  mean µm  coarse  coarse %  undercoat                 outer coat
A       2.999       1    20.00       0      0.00  no split: too few fibers
B       1.501       1    20.00       0      0.00  no split: too few fibers
C       2.002       1    20.00       0      0.00  no split: too few fibers
D       1.749       1    20.00       0      0.00  no split: too few fibers
E       1.750       1    20.00       0      0.00  no split: too few fibers

exact: 1 lot
lot     kg              mean µm  coarse %  undercoat %  fleeces
limits  5.000 to 5.000  any      any       any
1       5.000           20.00    0.00      no split     B, D, E

2 fleeces left over
A  suits exact
C  suits exact
