grain,grade,price_per_tonne
Wheat,1 CWRS,312.00
Wheat,2 CWRS,304.50
Wheat,3 CWRS,281.00
Canola,1 CAN,655.00
Canola,2 CAN,642.00
