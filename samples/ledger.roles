heading    |FJELLVANN KRAFT         OPERATING LEDGER                          PAGE   1
heading    |MARCH 1994
blank      |
heading    |DATE      VOUCHER  DESCRIPTION                         DEBIT        CREDIT
rule       |--------  -------  ---------------------------  ------------  ------------
section    |STATION: BLÅSJØ
section    |  4100 Turbine maintenance
detail     |01/03/94  V-1041   Guide vane bearings for         12,450.00
wrapped    |                   unit 2, with seals
detail     |04/03/94  V-1042   Total station hire                 890.50
detail     |09/03/94  V-1047   Bearing returned                 1,200.00-
rule       |                                                ------------  ------------
total      |                   Total 4100                      12,140.50
blank      |
section    |  4200 Dam and waterways
detail     |11/03/94  V-1050   Trash rack cleaning              3,300.00
detail     |15/03/94  V-1053   Divers, inspection of the       18,075.25
rule       |                                                ------------  ------------
carried    |                   Carried forward                 21,375.25
heading    |FJELLVANN KRAFT         OPERATING LEDGER                          PAGE   2
heading    |MARCH 1994
blank      |
heading    |DATE      VOUCHER  DESCRIPTION                         DEBIT        CREDIT
rule       |--------  -------  ---------------------------  ------------  ------------
section    |  4200 Dam and waterways (continued)
carried    |                   Brought forward                 21,375.25
wrapped    |                   intake gate
detail     |22/03/94  V-1061   Insurance settlement                           5,000.00
rule       |                                                ------------  ------------
total      |                   Total 4200                      21,375.25      5,000.00
total      |                   Station total                   33,515.75      5,000.00
blank      |
section    |STATION: LOWER FALLS
section    |  3000 Power sales
detail     |31/03/94  S-0207   Firm power, 41.2 GWh                         906,400.00
detail     |31/03/94  S-0208   Spot sales                                    71,254.10
rule       |                                                ------------  ------------
total      |                   Total 3000                                   977,645.10
total      |                   Station total                                977,654.10
blank      |
total      |                   Grand total                     33,515.75    982,654.10
blank      |
note       |                          *** END OF REPORT ***
