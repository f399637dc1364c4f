yarn,min_kg,max_kg,max_mean,blend_min_mean,blend_max_mean
each,2,2,26,,
printed,2,2,,26,26
half,3,3,,20,
