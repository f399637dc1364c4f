yarn,min_kg,max_kg,max_lots
lopi,2,2,4000
rug,2,2,999
