yarn,min_kg,max_kg,max_undercoat
rug,2,3,10
