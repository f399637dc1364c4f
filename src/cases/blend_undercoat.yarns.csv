yarn,min_kg,max_kg,blend_max_mean,blend_min_undercoat,blend_max_undercoat
lopi,5,5,,75,80
plain,3.5,3.5,28,,
