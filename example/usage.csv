facility,item,units,days
County Hospital,Gloves,3000,30
County Hospital,Malaria test,600,30
County Hospital,Oxytocin,150,30
Ahero,Gloves,300,30
Ahero,Malaria test,70,7
Kombewa,Gloves,900,30
Kombewa,Malaria test,120,30
Kombewa,Oxytocin,45,30
Muhoroni,Gloves,600,30
Muhoroni,Malaria test,60,30
