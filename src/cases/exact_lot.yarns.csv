yarn,min_kg,max_kg
exact,5,5
