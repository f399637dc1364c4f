yarn,min_kg,max_kg,blend_min_mean,blend_max_mean,blend_max_coarse
narrow,9,10,27,27.02,22
