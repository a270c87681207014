ticket,car,date,terminal,grain,grade,kg,moisture,dockage
88101,CPWX601201,2026-10-12,Vancouver,Wheat,1 CWRS,91580,14.1,1.5
88102,CPWX601202,2026-10-12,Vancouver,Wheat,1 CWRS,94920,14.1,1.9
88103,CPWX601203,2026-10-12,Vancouver,Wheat,1 CWRS,91710,13.9,1.3
88104,CPWX601204,2026-10-12,Vancouver,Wheat,1 CWRS,93580,13.9,1.6
88105,CPWX601205,2026-10-12,Vancouver,Wheat,3 CWRS,90400,13.8,1.8
88107,CPWX601201,2026-11-06,Vancouver,Canola,1 CAN,94320,8.2,2.2
88108,CPWX601202,2026-11-06,Vancouver,Canola,2 CAN,91150,8.4,2.1
88109,CPWX601203,2026-11-06,Vancouver,Canola,1 CAN,93580,8.4,1.2
88110,CPWX601204,2026-11-06,Vancouver,Canola,1 CAN,93250,8.4,1.2
88111,CPWX601205,2026-11-06,Vancouver,Canola,1 CAN,90530,8.3,2.2
88112,CPWX601206,2026-11-06,Vancouver,Canola,1 CAN,91630,8.4,1.9
88113,CPWX601260,2026-11-06,Vancouver,Canola,1 CAN,92410,8.4,1.7
