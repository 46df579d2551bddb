item,units_per_carton,storage
Gloves,500,ordinary
Malaria test,100,ordinary
Oxytocin,50,chilled
