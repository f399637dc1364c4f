2 fleeces graded. Fibers above 30.00 µm are coarse.

fleece     kg  fibers  mean µm  coarse  coarse %  undercoat                 outer coat
Mjöll   1.800     300    20.00       1      0.33  no split: one population
Móra    2.400     220    25.64      50     22.73  75.00% at 20.0 ± 2.0 µm   25.00% at 52.0 ± 4.9 µm
