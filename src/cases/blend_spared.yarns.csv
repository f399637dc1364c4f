yarn,min_kg,max_kg,max_lots,max_mean,blend_max_mean
rug,2,2,1,,
soft,4,4,,35,26
