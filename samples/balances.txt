FJELLVANN KRAFT         GENERAL LEDGER                      PAGE 1

DATE      DESCRIPTION              DEBIT       CREDIT      BALANCE
--------  -----------------  -----------  -----------  -----------
1920 Bank
          Opening balance                                   500.00
02/03/94  Power sales             200.00                    700.00
09/03/94  Payroll                               80.00       602.00
15/03/94  Turbine oil                           20.00       600.00
          Closing balance                                   600.00

2400 Suppliers
          Opening balance                                    30.00-
16/03/94  Seals                                  4.25        34.25-
          Closing balance                                    34.25-
