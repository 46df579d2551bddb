facility,item,batch,units,expires
County Hospital,Gloves,GL-2611,5000,2029-10
County Hospital,Malaria test,MT-0931,1900,2028-03
County Hospital,Oxytocin,OX-114,700,2027-03-31
Ahero,Gloves,GL-2403,4200,2027-02-28
Ahero,Gloves,GL-2611,500,2029-10
Ahero,Malaria test,MT-0931,80,2028-03
Kombewa,Malaria test,MT-0931,400,2028-03
Kombewa,Oxytocin,OX-114,10,2027-03-31
Muhoroni,Gloves,GL-2611,200,2029-10
Muhoroni,Malaria test,MT-0712,750,2027-03-15
