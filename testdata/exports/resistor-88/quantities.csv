quantity,unit,lower,upper,resolution,standard_uncertainty,spread
Resistance,ohm,1499.8,1500.2,0.001,0.04,0.12
