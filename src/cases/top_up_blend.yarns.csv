yarn,min_kg,max_kg,blend_max_mean
soft,4,5,26
