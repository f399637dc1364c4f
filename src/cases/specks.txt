2 fleeces graded. Fibers above 30.00 µm are coarse.

fleece     kg  fibers  mean µm  coarse  coarse %  undercoat                outer coat
clean   2.000     320    28.00      64     20.00  80.00% at 20.0 ± 1.0 µm  20.00% at 60.0 ± 4.0 µm
specks  2.000     328    27.46      64     19.51  80.00% at 20.0 ± 1.0 µm  20.00% at 60.0 ± 4.0 µm
