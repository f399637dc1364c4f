A,2,22
B,2.2,24
C,1.801,25
D,1,40
E,1.1,23
F,0.7,21
