quantity,unit,lower,upper,resolution,standard_uncertainty,spread
DC 10 V,V,9.9950,10.0050,0.0001,0.0012,0.004
DC 1 A,A,0.999,1.001,0.001,0.0008,0.0015
