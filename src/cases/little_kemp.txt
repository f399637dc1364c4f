1 fleece graded. Fibers above 30.00 µm are coarse.

fleece     kg  fibers  mean µm  coarse  coarse %  undercoat                outer coat
Grána   2.100     400    28.76      80     20.00  80.00% at 20.0 ± 2.0 µm  20.00% at 52.0 ± 5.0 µm
