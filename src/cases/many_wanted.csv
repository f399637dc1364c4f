Móra,2,20
