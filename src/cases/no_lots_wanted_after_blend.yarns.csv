yarn,min_kg,max_kg,max_lots,min_mean,max_mean,blend_max_mean
lopi,4,4,1,,,45
fine,4,4,,,25,
rug,2,2,0,35,,
