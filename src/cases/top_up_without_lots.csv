A,1,20
B,2.5,22
C,2,24
D,2,45
