A,3,24
B,1,32,32,32,32,32
C,6,24
D,2.001,32
