yarn,min_kg,max_kg,max_lots,min_mean,blend_max_mean
soft,4,5,1,24,26
plain,4,5,1,,
