A,2.999,20
B,1.501,20
C,2.002,20
D,1.749,20
E,1.75,20
