1 fleece graded. Fibers above 30.00 µm are coarse.

fleece     kg  fibers  mean µm  coarse  coarse %  undercoat                outer coat
Grána   2.000    3000    28.84    1102     36.73  96.00% at 28.0 ± 5.0 µm   4.00% at 49.0 ± 2.0 µm
