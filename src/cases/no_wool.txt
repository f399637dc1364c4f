4 fleeces graded. Fibers above 30.00 µm are coarse.

fleece          kg  fibers  mean µm  coarse  coarse %  undercoat                 outer coat
millimeters  4.000       3     0.03       0      0.00  no split: too few fibers
kemp         4.000       2   107.50       2    100.00  no split: too few fibers
dusty        4.000       2     3.50       0      0.00  no split: too few fibers
Móra         1.000       2    21.00       0      0.00  no split: too few fibers

any: 1 lot
lot     kg               mean µm  coarse %  undercoat %  fleeces
limits  4.000 to 12.000  any      any       any
1       4.000            3.50     0.00      no split     dusty

3 fleeces left over
millimeters  suits no yarn
kemp         suits no yarn
Móra         suits any
