Sharing plan for 2027-01-08 to 2027-04-07: 17 cartons to move

Units short and wasted, before and after the transfers
======================================================
Item          Short before  Short after  Wasted before  Wasted after
Gloves                3160          780           3680           180
Malaria test           820          320            616            16
Oxytocin               125           25            285           185

Set aside today, and keep sealed
================================
Facility         Cartons  Item          Batch    For              Leaves with
County Hospital        1  Gloves        GL-2611  Muhoroni         Lab run on 2027-01-11
County Hospital        1  Gloves        GL-2611  Kombewa          Vaccine run on 2027-01-13
County Hospital        2  Oxytocin      OX-114   Kombewa          Vaccine run on 2027-01-13
Ahero                  2  Gloves        GL-2403  Kombewa          Lab run on 2027-01-11
Ahero                  1  Gloves        GL-2403  Muhoroni         Lab run on 2027-01-11
Ahero                  4  Gloves        GL-2403  County Hospital  Lab run on 2027-01-18
Muhoroni               5  Malaria test  MT-0712  Ahero            Lab run on 2027-01-11
Muhoroni               1  Malaria test  MT-0712  County Hospital  Lab run on 2027-01-11

Transfer note for Akinyi
========================
Trip: Vaccine run
Date: Wednesday 2027-01-13
Plan: 2027-01-08 to 2027-04-07

Stop 1: County Hospital
Action  Cartons  Units  Item      Batch    Expires     Space     Details
Load          1    500  Gloves    GL-2611  2029-10-31  ordinary  for Kombewa
Load          2   1000  Gloves    GL-2403  2027-02-28  ordinary  for Kombewa, left by Lab run on 2027-01-11
Load          2    100  Oxytocin  OX-114   2027-03-31  COLD      for Kombewa
Signed for the facility: ____________________  Driver: ____________________

Stop 2: Kombewa
Action  Cartons  Units  Item      Batch    Expires     Space     Details
Unload        1    500  Gloves    GL-2611  2029-10-31  ordinary  from County Hospital
Unload        2   1000  Gloves    GL-2403  2027-02-28  ordinary  from Ahero
Unload        2    100  Oxytocin  OX-114   2027-03-31  COLD      from County Hospital
Signed for the facility: ____________________  Driver: ____________________

Stop 3: County Hospital
Nothing to load or unload.

Transfer note for Otieno
========================
Trip: Lab run
Date: Monday 2027-01-11
Plan: 2027-01-08 to 2027-04-07

Stop 1: County Hospital
Action  Cartons  Units  Item    Batch    Expires     Space     Details
Load          1    500  Gloves  GL-2611  2029-10-31  ordinary  for Muhoroni
Signed for the facility: ____________________  Driver: ____________________

Stop 2: Ahero
Action  Cartons  Units  Item    Batch    Expires     Space     Details
Load          2   1000  Gloves  GL-2403  2027-02-28  ordinary  for Kombewa, through the hospital
Load          1    500  Gloves  GL-2403  2027-02-28  ordinary  for Muhoroni
Signed for the facility: ____________________  Driver: ____________________

Stop 3: Muhoroni
Action  Cartons  Units  Item          Batch    Expires     Space     Details
Unload        1    500  Gloves        GL-2611  2029-10-31  ordinary  from County Hospital
Unload        1    500  Gloves        GL-2403  2027-02-28  ordinary  from Ahero
Load          5    500  Malaria test  MT-0712  2027-03-15  ordinary  for Ahero, through the hospital
Load          1    100  Malaria test  MT-0712  2027-03-15  ordinary  for County Hospital
Signed for the facility: ____________________  Driver: ____________________

Stop 4: County Hospital
Action  Cartons  Units  Item          Batch    Expires     Space     Details
Unload        2   1000  Gloves        GL-2403  2027-02-28  ordinary  hold for Kombewa, until Vaccine run on 2027-01-13
Unload        5    500  Malaria test  MT-0712  2027-03-15  ordinary  hold for Ahero, until Lab run on 2027-01-18
Unload        1    100  Malaria test  MT-0712  2027-03-15  ordinary  from Muhoroni
Signed for the facility: ____________________  Driver: ____________________

Transfer note for Otieno
========================
Trip: Lab run
Date: Monday 2027-01-18
Plan: 2027-01-08 to 2027-04-07

Stop 1: County Hospital
Action  Cartons  Units  Item          Batch    Expires     Space     Details
Load          5    500  Malaria test  MT-0712  2027-03-15  ordinary  for Ahero, left by Lab run on 2027-01-11
Signed for the facility: ____________________  Driver: ____________________

Stop 2: Ahero
Action  Cartons  Units  Item          Batch    Expires     Space     Details
Unload        5    500  Malaria test  MT-0712  2027-03-15  ordinary  from Muhoroni
Load          4   2000  Gloves        GL-2403  2027-02-28  ordinary  for County Hospital
Signed for the facility: ____________________  Driver: ____________________

Stop 3: County Hospital
Action  Cartons  Units  Item    Batch    Expires     Space     Details
Unload        4   2000  Gloves  GL-2403  2027-02-28  ordinary  from Ahero
Signed for the facility: ____________________  Driver: ____________________

Shortages that still require a purchase
=======================================
Item          Facility  Units  Cartons  Short on
Gloves        Kombewa     180        1  2027-01-08 to 2027-01-13
Gloves        Muhoroni    600        2  2027-03-09 to 2027-04-07
Malaria test  Ahero       320        4  2027-01-16 to 2027-01-18, 2027-03-10 to 2027-04-07
Oxytocin      Kombewa      25        1  2027-03-22 to 2027-04-07

Still expiring unused
=====================
Item          Facility         Batch    Units  Expires
Gloves        Ahero            GL-2403    180  2027-02-28
Malaria test  Muhoroni         MT-0712     16  2027-03-15
Oxytocin      County Hospital  OX-114     185  2027-03-31
