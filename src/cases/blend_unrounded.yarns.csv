yarn,min_kg,max_kg,blend_max_mean
over,8.001,8.001,26
just,4,4,26
