1 fleece graded. Fibers above 30.00 µm are coarse.

fleece     kg  fibers  mean µm  coarse  coarse %  undercoat                outer coat
stray   2.000     321    23.38      65     20.25  80.00% at 20.0 ± 1.0 µm  20.00% at 36.0 ± 1.0 µm
