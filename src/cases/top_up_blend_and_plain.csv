A,4,25
B,4,22
C,1,34
D,1,30
E,0.5,24
