model,serial,date
DM-65 multimeter,1042,2027-01-05
