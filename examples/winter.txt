Account A-1042

                                             Old     Old  Corrected  Corrected  Corrected
First day   Last day    Reading  Kind      units  charge    reading      units     charge   Change  Notes
2025-10-01  2025-10-31    98850  estimate    250   39.30      98995        395      56.70   +17.40
2025-11-01  2025-11-30    99100  estimate    250   39.00      99454        459      64.08   +25.08
2025-12-01  2025-12-31    99350  estimate    250   39.30          7        553      75.66   +36.36  dial rolled over
2026-01-01  2026-01-31      600  actual     1250  305.15        600        593      87.83  -217.32  last estimate was 657 too low
2026-02-01  2026-02-28     1300  estimate    700  129.80       1045        445      72.10   -57.70
2026-03-01  2026-03-31      190  actual      140   30.45        190        395      66.15   +35.70  last estimate was 255 too high; meter replaced on 2026-03-16 at 1250
2026-04-01  2026-04-30      520  estimate    330   56.70          -          -          -        -  awaiting a real reading
Rebilled    6 bills                         2840  583.00                  2840     422.52  -160.48

Credit to the customer: 160.48
