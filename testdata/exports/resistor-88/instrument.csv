model,serial,date
SR-1500 resistor,88,2027-01-06
