facility,item,date,units,expires
County Hospital,Gloves,2027-02-15,6000,
County Hospital,Oxytocin,2027-03-20,400,2028-06
Kombewa,Gloves,2027-03-01,2000,
Muhoroni,Malaria test,2027-03-10,200,
