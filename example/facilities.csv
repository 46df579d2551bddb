facility,kind
County Hospital,hospital
Ahero,clinic
Kombewa,clinic
Muhoroni,clinic
