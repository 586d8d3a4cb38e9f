Account B-1

                                             Old     Old  Corrected  Corrected  Corrected
First day   Last day    Reading  Kind      units  charge    reading      units     charge   Change  Notes
2025-01-01  2025-03-31      500  estimate    500   50.00        900        900      90.00   +40.00
2025-04-01  2025-06-30     1000  estimate    500   50.00       1810        910      91.00   +41.00
2025-07-01  2025-12-31     2000  estimate   1000  100.00       3650       1840     184.00   +84.00
2026-01-01  2026-06-30     5460  actual     3460  346.00       5460       1810     181.00  -165.00  last estimate was 1650 too low
Rebilled    4 bills                         5460  546.00                  5460     546.00     0.00

Written off: 81.00 for 2025-01-01 to 2025-06-30
Credit to the customer: 81.00
