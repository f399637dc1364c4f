yarn,min_kg,max_kg,max_lots,min_mean,max_mean,max_coarse,min_undercoat,max_undercoat
next-to-skin,4,6,1,,26,12,,
lopi,6,8,,24,36,35,68,90
