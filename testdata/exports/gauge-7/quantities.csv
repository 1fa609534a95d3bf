quantity,unit,lower,upper,resolution,standard_uncertainty,spread
100 kPa,kPa,99.50,100.50,0.01,0.06,0.25
