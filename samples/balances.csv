section,opening,debit,credit,closing
1920 Bank,500.00,200.00,100.00,600.00
2400 Suppliers,-30.00,0.00,4.25,-34.25
