yarn,min_kg,max_kg
plain,4,6
