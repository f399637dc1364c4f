5 fleeces graded. Fibers above 30.00 µm are coarse.

fleece       kg  fibers  mean µm  coarse  coarse %  undercoat                 outer coat
fine      3.000       4    21.00       0      0.00  no split: too few fibers
rough     1.000       4    40.00       1     25.00  no split: too few fibers
middling  1.100       4    29.00       2     50.00  no split: too few fibers
hairy     1.200       4    29.00       3     75.00  no split: too few fibers
spare     1.300       2    21.00       0      0.00  no split: too few fibers

soft: 1 lot of 2 wanted
lot     kg              mean µm         coarse %       undercoat %  blend µm  blend coarse %  blend undercoat %  fleeces
limits  4.000 to 4.200  at most 30.00   any            any          any       at most 15.00   any
1       4.100           21.00 to 29.00  0.00 to 50.00  no split     23.15     13.41           no split           fine, middling

3 fleeces left over
rough  suits no yarn
hairy  suits soft (in a blend)
spare  suits soft
