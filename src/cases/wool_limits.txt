5 fleeces graded. Fibers above 30.00 µm are coarse.

fleece       kg  fibers  mean µm  coarse  coarse %  undercoat                 outer coat
both-in   2.000     100    37.27      40     40.00  60.00% at 9.9 ± 2.1 µm    40.00% at 78.3 ± 5.2 µm
low-out   2.000     100    37.27      40     40.00  no split: too few fibers
high-out  2.000     100    37.27      40     40.00  no split: too few fibers
all-dust  2.000     100     2.00       0      0.00  no split: too few fibers
all-kemp  2.000     100   120.00     100    100.00  no split: too few fibers
