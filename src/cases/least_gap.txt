2 fleeces graded. Fibers above 30.00 µm are coarse.

fleece         kg  fibers  mean µm  coarse  coarse %  undercoat                     outer coat
apart-12.0  2.000     200    21.60      29     14.50  70.00% at 18.0 ± 1.0 µm       30.00% at 30.0 ± 1.0 µm
apart-11.9  2.000     200    21.57      26     13.00  no split: coats not distinct
