3 fleeces graded. Fibers above 30.00 µm are coarse.

fleece          kg  fibers  mean µm  coarse  coarse %  undercoat                 outer coat
Móra         4.000       2    21.00       0      0.00  no split: too few fibers
millimeters  2.000       3     0.03       0      0.00  no split: too few fibers
Kolla        2.000       2    46.00       2    100.00  no split: too few fibers

soft: 1 lot
lot     kg              mean µm  coarse %  undercoat %  blend µm       blend coarse %  blend undercoat %  fleeces
limits  4.000 to 8.000  any      any       any          at most 26.00  any             any
1       4.000           21.00    0.00      no split     21.00          0.00            no split           Móra

2 fleeces left over
millimeters  suits no yarn
Kolla        suits soft (in a blend)
