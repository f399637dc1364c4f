2 fleeces graded. Fibers above 25.50 µm are coarse.

fleece     kg  fibers  mean µm  coarse  coarse %  undercoat                 outer coat
Móra    2.150       3    23.67       1     33.33  no split: too few fibers
Surtla  1.800       1    25.50       0      0.00  no split: too few fibers
