1 fleece graded. Fibers above 30.00 µm are coarse.

fleece     kg  fibers  mean µm  coarse  coarse %  undercoat                outer coat
Surtla  2.000     300    53.60      90     30.00  70.00% at 20.0 ± 3.0 µm  30.00% at 48.0 ± 3.0 µm

soft: 0 lots
lot     kg              mean µm  coarse %  undercoat %     fleeces
limits  1.000 to 3.000  any      any       at least 85.00

lopi: 1 lot
lot     kg              mean µm  coarse %  undercoat %     fleeces
limits  1.000 to 3.000  any      any       at least 65.00
1       2.000           53.60    30.00     70.00           Surtla

0 fleeces left over
