A,2,26.004
B,1.5,20
C,1.5,20.01
