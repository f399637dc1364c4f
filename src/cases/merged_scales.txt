1 fleece graded. Fibers above 30.00 µm are coarse.

fleece     kg  fibers  mean µm  coarse  coarse %  undercoat                     outer coat
merged  2.000     600    22.49       1      0.17  no split: coats not distinct
