Mjöll,2,20,24
Móra,2.2,26,32
Grána,0.8,22,26
