page,line,section,VENDOR,NAME,INVOICE,AMOUNT
1,5,,10010,Allis Turbine,A-5521,4200.00
1,6,,10010,Allis Turbine,A-5530,310.00
1,9,,10240,,B-7120,450.25
