car,date,train,elevator,grain,grade,kg,moisture,dockage
CPWX 601201,2026-10-05,G401,Rosetown,Wheat,1 CWRS,93430,14.2,1.4
CPWX 601202,2026-10-05,G401,Rosetown,Wheat,1 CWRS,97180,14.1,1.8
CPWX 601203,2026-10-05,G401,Rosetown,Wheat,1 CWRS,95800,14.0,1.2
CPWX 601204,2026-10-05,G401,Rosetown,Wheat,1 CWRS,95810,14.2,1.5
CPWX 601205,2026-10-05,G401,Rosetown,Wheat,1 CWRS,92540,13.9,1.7
CPWX 601206,2026-10-05,G401,Rosetown,Wheat,1 CWRS,98590,13.8,1.1
CPWX 601201,2026-10-29,G417,Rosetown,Canola,1 CAN,97050,8.4,2.1
CPWX 601202,2026-10-29,G417,Rosetown,Canola,1 CAN,93750,8.7,2.0
CPWX 601203,2026-10-29,G417,Rosetown,Canola,1 CAN,95370,8.7,1.1
CPWX 601204,2026-10-29,G417,Rosetown,Canola,1 CAN,94740,8.4,1.1
CPWX 601205,2026-10-29,G417,Rosetown,Canola,1 CAN,93220,8.6,2.1
CPWX 601206,2026-10-29,G417,Rosetown,Canola,1 CAN,94080,8.7,1.8
