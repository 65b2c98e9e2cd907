FJELLVANN KRAFT         OPERATING LEDGER                          PAGE   1
MARCH 1994

DATE      VOUCHER  DESCRIPTION                         DEBIT        CREDIT
--------  -------  ---------------------------  ------------  ------------
STATION: BLÅSJØ
  4100 Turbine maintenance
01/03/94  V-1041   Guide vane bearings for         12,450.00
                   unit 2, with seals
04/03/94  V-1042   Total station hire                 890.50
09/03/94  V-1047   Bearing returned                 1,200.00-
                                                ------------  ------------
                   Total 4100                      12,140.50

  4200 Dam and waterways
11/03/94  V-1050   Trash rack cleaning              3,300.00
15/03/94  V-1053   Divers, inspection of the       18,075.25
                                                ------------  ------------
                   Carried forward                 21,375.25
FJELLVANN KRAFT         OPERATING LEDGER                          PAGE   2
MARCH 1994

DATE      VOUCHER  DESCRIPTION                         DEBIT        CREDIT
--------  -------  ---------------------------  ------------  ------------
  4200 Dam and waterways (continued)
                   Brought forward                 21,375.25
                   intake gate
22/03/94  V-1061   Insurance settlement                           5,000.00
                                                ------------  ------------
                   Total 4200                      21,375.25      5,000.00
                   Station total                   33,515.75      5,000.00

STATION: LOWER FALLS
  3000 Power sales
31/03/94  S-0207   Firm power, 41.2 GWh                         906,400.00
31/03/94  S-0208   Spot sales                                    71,254.10
                                                ------------  ------------
                   Total 3000                                   977,645.10
                   Station total                                977,654.10

                   Grand total                     33,515.75    982,654.10

                          *** END OF REPORT ***
