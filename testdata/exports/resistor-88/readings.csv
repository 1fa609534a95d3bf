quantity,reading
Resistance,+1.500031E+03
