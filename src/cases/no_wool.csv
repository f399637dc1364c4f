millimeters,4,0.021,0.024,0.055
kemp,4,95,120
dusty,4,2,5
Móra,1,20,22
