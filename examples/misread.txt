Account B-77

                                             Old      Old  Corrected  Corrected  Corrected
First day   Last day    Reading  Kind      units   charge    reading      units     charge  Change  Notes
2026-01-01  2026-01-31    11300  estimate    300    67.75          -          -          -       -  HELD
2026-02-01  2026-02-28    17590  actual     6290  1265.00          -          -          -       -  HELD
2026-03-01  2026-03-31    11900  actual        0     7.75          -          -          -       -  HELD
2026-04-01  2026-04-30    12100  estimate    200    47.50      12200        300      67.50  +20.00
2026-05-01  2026-05-31    12510  actual      410    89.75      12510        310      69.75  -20.00  last estimate was 100 too low
Rebilled    2 bills                          610   137.25                   610     137.25    0.00

No adjustment.

Held for a clerk:
- the reading of 17590 on 2026-03-01 means more than max_daily_units
  (measured from the reading of 11000 on 2026-01-01)
- the reading of 11900 on 2026-04-01 can't be billed until an earlier hold is settled
  (measured from the reading of 17590 on 2026-03-01)
