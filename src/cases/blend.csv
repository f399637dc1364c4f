Mjöll,2,20,24
Móra,2.2,26,32
Surtla,2,40,50
