A,3,22
B,2,24
C,2,23
D,2,25
E,1.5,21
F,0.5,26
G,0.6,20
