5 fleeces graded. Fibers above 30.00 µm are coarse.

fleece     kg  fibers  mean µm  coarse  coarse %  undercoat                 outer coat
Grána   2.000     250    23.50      25     10.00  90.00% at 20.0 ± 2.0 µm   10.00% at 55.0 ± 3.9 µm
Golsa   3.000     200    32.80      60     30.00  70.00% at 22.0 ± 2.0 µm   30.00% at 58.0 ± 4.0 µm
Lamb    2.000       2    21.00       0      0.00  no split: too few fibers
Botna   1.500     200    35.00      80     40.00  60.00% at 21.0 ± 2.0 µm   40.00% at 56.0 ± 4.0 µm
Flekka  4.000       2    23.00       0      0.00  no split: too few fibers

lopi: 1 lot
lot     kg              mean µm         coarse %        undercoat %     blend µm  blend coarse %  blend undercoat %  fleeces
limits  5.000 to 5.000  any             any             any             any       any             75.00 to 80.00
1       5.000           23.50 to 32.80  10.00 to 30.00  70.00 to 90.00  29.08     22.00           78.00              Grána, Golsa

plain: 1 lot
lot     kg              mean µm         coarse %       undercoat %        blend µm       blend coarse %  blend undercoat %  fleeces
limits  3.500 to 3.500  any             any            any                at most 28.00  any             any
2       3.500           21.00 to 35.00  0.00 to 40.00  60.00 or no split  27.00          17.14           no split           Lamb, Botna

1 fleece left over
Flekka  suits no yarn
