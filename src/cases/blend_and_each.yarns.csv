yarn,min_kg,max_kg,max_lots,max_mean,blend_max_coarse
soft,4,4.2,2,30,15
