page,line,section,DATE,VOUCHER,DESCRIPTION,DEBIT,CREDIT
1,8,STATION: BLÅSJØ > 4100 Turbine maintenance,01/03/94,V-1041,"Guide vane bearings for unit 2, with seals",12450.00,
1,10,STATION: BLÅSJØ > 4100 Turbine maintenance,04/03/94,V-1042,Total station hire,890.50,
1,11,STATION: BLÅSJØ > 4100 Turbine maintenance,09/03/94,V-1047,Bearing returned,-1200.00,
1,16,STATION: BLÅSJØ > 4200 Dam and waterways,11/03/94,V-1050,Trash rack cleaning,3300.00,
1,17,STATION: BLÅSJØ > 4200 Dam and waterways,15/03/94,V-1053,"Divers, inspection of the intake gate",18075.25,
2,28,STATION: BLÅSJØ > 4200 Dam and waterways,22/03/94,V-1061,Insurance settlement,,5000.00
2,35,STATION: LOWER FALLS > 3000 Power sales,31/03/94,S-0207,"Firm power, 41.2 GWh",,906400.00
2,36,STATION: LOWER FALLS > 3000 Power sales,31/03/94,S-0208,Spot sales,,71254.10
