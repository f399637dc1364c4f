yarn,min_kg,max_kg
any,4,12
