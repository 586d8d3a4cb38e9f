Account A-1

                                             Old     Old  Corrected  Corrected  Corrected
First day   Last day    Reading  Kind      units  charge    reading      units     charge   Change  Notes
2026-01-01  2026-01-31     1100  estimate    100   10.00       1310        310      31.00   +21.00
2026-02-01  2026-02-28     1200  estimate    100   10.00       1590        280      28.00   +18.00
2026-03-01  2026-03-31     1900  actual      700  190.00       1900        310      31.00  -159.00  last estimate was 390 too low
Rebilled    3 bills                          900  210.00                   900      90.00  -120.00

Credit to the customer: 120.00
