Fleece,kg,widths,,
Móra,2.15,25.5,25.5001,20
,,,,
Surtla,1.8,25.5,,
