yarn,min_kg,max_kg,max_lots,min_mean,max_mean
rug,5,8,,40,
none,1,8,0,,
soft,3.5,5.5,1,,26
