A,2,22
B,2,24
C,3,35
D,2,36
E,1,28
F,1,27
G,1,33
