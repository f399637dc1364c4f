A,2,22
B,2,40
C,2,29
