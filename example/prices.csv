item,price,lead_days,priority
Gloves,4500,2,2
Malaria test,6000,7,1
Oxytocin,3500,4,1
