Flood maps for the Lake Victoria basin
A forecast: all figures are estimates. Amounts are in euros unless marked.

## Expected against the budget approved on 2026-01-05
Line        Approved  Cost so far    Planned  Gain or loss  Gain held back      Over     Limit  Consent
mappers    20,000.00     8,689.66   9,896.42        413.92          413.92      0.00  2,000.00  not needed
travel     10,000.00     5,263.16   5,993.58       -756.74            0.00  1,256.74  1,000.00  NEEDED: over its limit
equipment  12,000.00     4,800.00   6,000.00          0.00            0.00      0.00  1,200.00  not needed
training    8,000.00         0.00   7,179.49       -179.49            0.00      0.00    800.00  not needed
Total      50,000.00    18,752.82  29,069.49                        413.92  1,256.74  2,500.00

## When to ask the donor
Line    Ask
travel  before p1, due 2026-05-08

## Proposed transfers (provisional)
From       To        Amount  Approval
mappers    travel     56.74  NEEDED
equipment  travel  1,200.00  NEEDED

## Open plans
Plan  Due         Line                   Open      Cost
p1    2026-05-08  travel       UGX 22,000,000  5,993.58
p2    2026-05-29  mappers    KES 1,400,000.00  9,896.42
p3    2026-07-03  training     KES 980,000.00  7,179.49
p4    2026-08-14  equipment      EUR 6,000.00  6,000.00

## Conversions to make
        Sell               Buy  Rate from
USD 8,153.85  KES 1,060,000.00  the quote
   USD 59.58       UGX 200,000  conversion c5
EUR 2,022.31      USD 2,123.43  conversion c4

Euros left afterward: -2,822.31
