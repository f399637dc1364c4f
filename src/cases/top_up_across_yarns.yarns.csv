yarn,min_kg,max_kg,max_lots,min_mean,max_mean
soft,4,5,1,,28
lopi,5,6.5,1,27,
rug,50,60,,,
