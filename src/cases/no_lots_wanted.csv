Móra,2,20
Kolla,2,40
Surtla,2,50
