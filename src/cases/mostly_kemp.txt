3 fleeces graded. Fibers above 30.00 µm are coarse.

fleece       kg  fibers  mean µm  coarse  coarse %  undercoat                        outer coat
just-2    2.000    1500    79.20    1470     98.00   2.00% at 20.0 ± 2.0 µm          98.00% at 60.0 ± 6.0 µm
under-2   2.000    1510    79.47    1480     98.01  no split: second coat too small
one-coat  2.000     300    34.80      31     10.33  no split: one population
