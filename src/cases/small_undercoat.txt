1 fleece graded. Fibers above 30.00 µm are coarse.

fleece     kg  fibers  mean µm  coarse  coarse %  undercoat                outer coat
Surtla  2.400    2000    53.25    1888     94.40   5.00% at 20.0 ± 2.0 µm  95.00% at 55.0 ± 10.0 µm

rug: 1 lot
lot     kg              mean µm  coarse %  undercoat %    fleeces
limits  2.000 to 3.000  any      any       at most 10.00
1       2.400           53.25    94.40     5.00           Surtla

0 fleeces left over
