Móra,4,20,22
millimeters,2,0.021,0.024,0.055
Kolla,2,44,48
