yarn,min_kg,max_kg,max_lots,min_mean,max_mean
lopi,2,2,1,,
fine,2,2,,,25
rug,2,2,0,35,
