Flood maps for the Lake Victoria basin
Amounts are in euros unless marked.

## Against the budget approved on 2026-01-05
Line        Approved      Spent  Gain held back      Over     Limit  Consent
mappers    20,000.00  16,584.07          415.93      0.00  2,000.00  not needed
travel     10,000.00  11,200.00            0.00  1,200.00  1,000.00  NEEDED at the real rates: over its limit
equipment  12,000.00   4,800.00            0.00      0.00  1,200.00  not needed
training    8,000.00   2,987.36           12.64      0.00    800.00  not needed                                provisional
Total      50,000.00  35,571.43          428.57  1,200.00  2,500.00                                            provisional

## Proposed transfers (provisional)
From     To        Amount  Approval
mappers  travel  1,200.00  NEEDED

## Exchange gains and losses
Line       At budget rates  Real cost  To return  To absorb  Unsettled
mappers          17,000.00  16,584.07     415.93       0.00       0.00
travel           10,450.00  11,200.00       0.00     750.00       0.00
equipment         4,800.00   4,800.00       0.00       0.00       0.00
training          3,000.00   2,987.36       0.00       0.00      12.64  provisional
Total            35,250.00  35,571.43     415.93     750.00      12.64  provisional

## Restated reports
Report            Through     Line        Reported   Restated  Adjustment
Q1                2026-03-31  mappers     9,000.00   8,689.66     -310.34
Q1                2026-03-31  travel      5,000.00   5,263.16      263.16
Q1                2026-03-31  equipment   4,800.00   4,800.00        0.00
Q1                2026-03-31  Total      18,800.00  18,752.82      -47.18
Q2                2026-06-30  mappers     8,000.00   7,894.41     -105.59               assumed
Q2                2026-06-30  travel      5,450.00   5,936.84      486.84               assumed
Q2                2026-06-30  Total      13,450.00  13,831.25      381.25               assumed
Not yet reported                                     2,987.36              provisional

## Each currency, in its own units
Currency      Received         Spent  Converted      Balance
EUR          45,000.00      4,800.00  35,000.00     5,200.00
USD          37,750.00          0.00  31,660.00     6,090.00
KES       2,580,000.00  2,800,000.00       0.00  -220,000.00  advanced by the nonprofit
UGX         41,800,000    41,800,000          0            0

## Where the euros are (provisional)
  Installments                       45,000.00
+ Advanced in other currencies        1,571.43
+ Gained by changing back                 0.00
- Spent                              35,571.43
- Held in other currencies, at cost   5,800.00
= Held in euros                       5,200.00
