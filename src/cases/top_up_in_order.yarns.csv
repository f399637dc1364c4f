yarn,min_kg,max_kg,max_lots,max_mean
soft,4,6,1,26
