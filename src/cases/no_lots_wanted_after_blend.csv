Móra,2,20
Mjöll,2,22
Kolla,2,40
Surtla,2,44
