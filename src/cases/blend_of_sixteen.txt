16 fleeces graded. Fibers above 30.00 µm are coarse.

fleece     kg  fibers  mean µm  coarse  coarse %  undercoat                 outer coat
F1      2.220       5    33.00       3     60.00  no split: too few fibers
F2      2.690       5    20.80       0      0.00  no split: too few fibers
F3      2.840       5    23.60       0      0.00  no split: too few fibers
F4      1.960       5    19.60       0      0.00  no split: too few fibers
F5      1.860       5    21.40       0      0.00  no split: too few fibers
F6      2.980       5    23.80       0      0.00  no split: too few fibers
F7      2.160       5    23.00       0      0.00  no split: too few fibers
F8      2.270       5    32.20       2     40.00  no split: too few fibers
F9      1.780       5    36.20       4     80.00  no split: too few fibers
F10     2.200       5    24.00       1     20.00  no split: too few fibers
F11     2.090       5    30.20       4     80.00  no split: too few fibers
F12     2.540       5    23.00       0      0.00  no split: too few fibers
F13     1.690       5    28.80       2     40.00  no split: too few fibers
F14     2.670       5    25.00       0      0.00  no split: too few fibers
F15     2.110       5    31.00       2     40.00  no split: too few fibers
F16     1.780       5    21.80       0      0.00  no split: too few fibers

narrow: 1 lot
lot     kg               mean µm         coarse %       undercoat %  blend µm        blend coarse %  blend undercoat %  fleeces
limits  9.000 to 10.000  any             any            any          27.00 to 27.02  at most 22.00   any
1       9.080            21.40 to 32.20  0.00 to 40.00  no split     27.02           19.30           no split           F3, F5, F8, F15

12 fleeces left over
F1   suits narrow (in a blend)
F2   suits narrow (in a blend)
F4   suits narrow (in a blend)
F6   suits narrow (in a blend)
F7   suits narrow (in a blend)
F9   suits narrow (in a blend)
F10  suits narrow (in a blend)
F11  suits narrow (in a blend)
F12  suits narrow (in a blend)
F13  suits narrow (in a blend)
F14  suits narrow (in a blend)
F16  suits narrow (in a blend)
