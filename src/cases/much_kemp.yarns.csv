yarn,min_kg,max_kg,min_undercoat
soft,1,3,85
lopi,1,3,65
