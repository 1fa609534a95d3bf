model,serial,date
PG-2 pressure gauge,7,2027-01-06
