quantity,reading
DC 10 V,10.0012
DC 10 V,10.0049
DC 1 A,1.000
