Account V-1

                                             Old     Old  Corrected  Corrected  Corrected
First day   Last day    Reading  Kind      units  charge    reading      units     charge  Change  Notes
2026-01-01  2026-01-31      300  estimate    300   45.50        620        620      77.50  +32.00
2026-02-01  2026-02-28      600  estimate    300   44.00        620          0      14.00  -30.00  vacant for 28 days
2026-03-01  2026-03-31     1240  actual      640   79.50       1240        620      77.50   -2.00  last estimate was 20 too low
Rebilled    3 bills                         1240  169.00                  1240     169.00    0.00

No adjustment.
