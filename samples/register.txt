FJELLVANN KRAFT      INVOICE REGISTER      PAGE 1

VENDOR  NAME              INVOICE          AMOUNT
------  ----------------  -------  --------------
10010   Allis Turbine     A-5521         4,200.00
                          A-5530           310.00
        Vendor total                     4,510.00

10240                     B-7120           450.25
        Vendor total                       450.25

        Grand total                      4,960.25
