fine,3,18,20,22,24
rough,1,20,20,20,100
middling,1.1,24,26,31,35
hairy,1.2,20,31,32,33
spare,1.3,20,22
