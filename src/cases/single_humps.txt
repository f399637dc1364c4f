4 fleeces graded. Fibers above 30.00 µm are coarse.

fleece       kg  fibers  mean µm  coarse  coarse %  undercoat                     outer coat
bell      2.000    2000    30.00     992     49.60  no split: one population
lopsided  2.000    2000    28.89     777     38.85  no split: one population
flat      2.000    2000    40.00    1398     69.90  no split: coats not distinct
sloping   2.000    2000    35.00    1123     56.15  no split: coats not distinct
