quantity,reading
100 kPa,100.21
100 kPa,100.53
