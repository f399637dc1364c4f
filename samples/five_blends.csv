yarn,min_kg,max_kg,max_lots,blend_min_mean,blend_max_mean,blend_max_coarse,blend_min_undercoat,blend_max_undercoat
hand-spun lace,4,4.2,,,24,12,,
next-to-skin,10,11,,,27,20,80,
léttlopi,25,27,,23,30,28,72,92
álafosslopi,50,55,,26,34,36,65,88
mill blend,100,120,,24,38,45,58,
