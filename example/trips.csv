trip,date,driver,from,to,ordinary_space,cold_space
Lab run,2027-01-11,Otieno,County Hospital,Ahero,4,0
Lab run,2027-01-11,Otieno,Ahero,Muhoroni,4,0
Lab run,2027-01-11,Otieno,Muhoroni,County Hospital,8,0
Vaccine run,2027-01-13,Akinyi,County Hospital,Kombewa,3,2
Vaccine run,2027-01-13,Akinyi,Kombewa,County Hospital,6,4
Lab run,2027-01-18,Otieno,County Hospital,Ahero,6,0
Lab run,2027-01-18,Otieno,Ahero,County Hospital,4,0
