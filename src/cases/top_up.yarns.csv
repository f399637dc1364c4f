yarn,min_kg,max_kg,max_mean
soft,4,6,26
