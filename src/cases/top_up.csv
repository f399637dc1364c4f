Mjöll,2,20,24
Móra,2.2,22,26
Botna,1.8,24,26
Grána,1,20,22
