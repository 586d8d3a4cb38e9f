# Reviews

## 2027-01-08, at 70f6fe2
One bug was found.

### What was tried
- 3,000 random accounts against a separate day-by-day model. They mixed tiers, changes of rate, zero weights, replacements, rollovers, vacancies and write-offs, with dates that coincide and years from 1 to nearly 9999. All units, charges, write-offs and final amounts agreed.
- By hand: holds, confirmations, the same history at different places on the dial, and the gaps listed below.
- Odd numbers, dates, names and `vacancies`; repeated fields; a file that's empty, cut short, doubled, nested or linked; the report as input; a full disk; and a missing or shadowed Python module. Each was read rightly or refused.
- 50,000 bills with 100,000 rates and 50,000 vacancies, 50,000 replacements in one bill, 50,000 holds, and the largest numbers over the whole calendar. None took over 3 s, or panicked.

### Bug: an estimate that steps back past zero is refunded or charged as nearly a whole turn
**A false credit.**

```json
{"account": "X", "meter_digits": 4, "max_daily_units": 60,
 "rates": [{"from": "2020-01-01", "unit_price": 0.10}],
 "readings": [
  {"date": "2026-01-01", "kind": "actual", "value": 3},
  {"date": "2026-07-01", "kind": "estimate", "value": 9998},
  {"date": "2026-08-01", "kind": "actual", "value": 2800}]}
```

- **Right:** old units of 0 and 2802, and a credit of 0.50. NOTES.md says that an estimate went forward only if that's the shorter way round, or is within `max_daily_units` and under nine tenths of a turn. So this one went back 5 units. The same history as 5003, 4998 and 7800 gets just that answer. Holding the estimate would also be safe, as an actual 9998 after 3 is held.
- **Seen:** old units of 9995 and 0, and `Credit to the customer: 719.80`, with exit 0 and nothing held.
- It needn't be the first estimate, or a long bill. Adding an estimate of 3 on the first of each month from February to June gives the same credit. June then has 9995 old units, where `max_daily_units` allows 1800.

**A false charge.**

```json
{"account": "X", "meter_digits": 5, "max_daily_units": 60,
 "rates": [{"from": "2020-01-01", "unit_price": 0.10}],
 "readings": [
  {"date": "2026-01-01", "kind": "actual", "value": 40000},
  {"date": "2026-07-01", "kind": "estimate", "value": 9998, "charged": 10.00}],
 "replacements": [
  {"date": "2026-01-10", "old_final": 40100, "new_initial": 3, "new_digits": 4}]}
```

- **Right:** 100 corrected units and `No adjustment.`, by the same rule, or else a hold. An estimate of 4998 after a `new_initial` of 5003 gets no adjustment.
- **Seen:** `9995 units still estimated` and `Further charge to the customer: 999.50`, with exit 0 and nothing held.

### For the owner to decide
These follow the written rules, so they aren't counted as bugs, but each could cost someone money. All were run. Unless it says otherwise, a case is in 2026, with readings on the first of each month from January, four digits, 60 units a day at most and 0.10 a unit, and nothing is held.

**Not put to the owner before**
1. **An estimate that missed a replacement is let through once the new meter is read.** Take an actual 800, a final 900 and a new meter at 0 on 11 January, and an estimate of 1100 that was billed at 30.00. That's held. Add an actual 490, as the clerk naturally would, and the estimate is taken to have billed 1200 units, or 120.00. The credit is 61.00, twice what that bill came to. With `"charged": 30` it's a further charge of 29.00. Should it stay held until it has `charged`?
2. **A change of rate loses a vacancy's share of the tiers.** With 0.50 a unit above 300 a month, 300 units in an April that's vacant until the 15th cost 30.00. Repeat the very same rate from the 16th, and they cost 90.00. Should the vacant days' allowance carry across the change?
3. **One occupied day can take any number of units.** With that tier, estimates of 300 and 600 between actuals of 0 and 900, and a vacancy from 1 January to 30 March, all 900 units go to 31 March. That's 15 times `max_daily_units`, and a further charge of 240.00. Should that be held?
4. **A long bill pools its months' tiers.** With that tier, and weights that put all of a quarterly bill's 900 units in January, it costs 90.00. Month by month it would cost 330.00. Is pooling wanted? README.md's "in a month" read the other way.

**Open in NOTES.md**

5. **A meter that moves while every day is vacant isn't held.** An actual 3000 after a wholly vacant January and February is charged 300.00. A new meter's estimate is also charged if all of its days are vacant, though nothing shows that it moved.

**Already described in README.md or NOTES.md**

6. **A write-off is credited again on each rebill.** A settled bill of 731.00 for 2024 and 2025, under a 12-month limit, shows a credit of 366.00 even with `"charged": 731`.
7. **An estimate of nearly a turn is paid for twice.** An actual 5000, an estimate of 4500 in July and an actual 4600 in August that confirms 9,600 units bring a further charge of 950.00. As 0, 9500 and 9600 they bring none, so mending the bug may change that case too.
8. **Some estimates of the old meter are taken for the new one's.** In case 1, without the 490, an estimate of 790 with `"charged": 0` is corrected to 89.00, though only 10.00 was measured. With the 1100, and a new meter at 1500, the old bill counts as 0.00 and 10.00 more is charged. README.md's case of 44200 adds 700 units.
9. **An overestimate can be refunded twice.** Readings of 0, an estimate of 900, 600 and 1000 bring a credit of 30.00. If the old bills already gave that back, only `charged` can say so.
10. **A plausible misreading is billed, and the true reading after it is held.** With 0, an estimate of 300, a misread 3000, 900 and 1200, January and February are corrected to 3000 units. March and April are held, with exit 1.
11. **A replacement's bill goes wholly by its own group's cutoffs and `customer_at_fault`.** After a replacement on the second day of a six-month bill, a customer at fault lost a write-off of 170.00, all of it for the new meter's days.

## 2027-01-08, at 82a057c
No new bug was found. The one above is still there.

### What was tried
This review looked where the one above didn't.
- 2,000 random accounts, most with a hold, each compared with changed copies of itself: cut in two at an actual reading, settled and rebilled, with every real reading confirmed, without vacancies, without `back_billing`, and 400 years later. Nothing changed that shouldn't.
- 4,000 histories with estimates that jump or fall, against NOTES.md's rule for them, which is only tested. The old units or the exit code differed in 437. All of those had an estimate that steps back past zero, as in the bug above.
- The earlier tickets' rules, runs of wrong readings, and README.md's advice on starting the next file.
- Running it through a link, from another folder, 60 at once, with closed streams, with few file handles and with odd Python settings. Input from a slow pipe, with a byte order mark or in UTF-16, and names that try to forge a line. Each gave the right report or an error.
- 200,000 bills took 6 s, and 20,000 bills under 20,000 tiers took 7 s. 20,000 replacements with vacancies and write-offs took under 3 s.

### For the owner to decide
These follow the written rules too. All were run, with the same defaults as above, and the numbers carry on from that list.

12. **Two months' write-off can cancel a whole year's bill.** Take five digits, 0.50 a unit above 300 a month, and weights of 3 for January and February and 1 for the rest. One bill for 3600 units in 2025 has `"charged": 0`, a 10-month limit and a `rebill_date` of 2026-01-01. It says `Written off: 360.00 for 2025-01-01 to 2025-02-28`, which is all of it, so ten months that could be billed are free. The two months are priced with only their own tiers, while the bill pools the year's. Should they pay the bill's average price?
13. **An estimate below the last real reading is believed.** Actuals of 5000 and 5600 with an estimate of 5300 between them bring no adjustment. Mistype it as 3500, and the credit is 150.00, on bills that came to 60.00. In a long bill it's taken for a rollover: 5000, an estimate of 3900 in July and 7800 in August bring a credit of 610.00, but with 4000 it's 100.00. Should it be held unless the bills give `charged`?
14. **An estimate that catches up by over half a turn can be paid for twice.** Take an actual 0, estimates of 4500 in April, 4600 in July and 200 in August, and an actual 800 in September that confirms 10,800 units. The estimate that added 5600 is taken to have gone back, and 560.00 more is charged. With `"charged": 560` on it, nothing is. README.md warns only of an estimate of nearly a turn.
15. **A second misreading is trusted because it fits the first.** With actuals of 5000, 4000, 4300 and a true 5900, the first two bills are held, and 4300 is listed under `Held for a clerk`. Yet March is corrected from it to 1600 units, though only 900 were used since 5000. If March was charged 30.00, that's a further charge of 130.00. Should the next bill wait too?
16. **A replacement's bill is taken to have refunded an overestimate.** Take an actual 4000, an estimate of 4900, a final 4400 and a new meter at 0 on 15 February, and an actual 300. February's old charge counts as 0.00, and the credit is 20.00. If that bill charged for the new meter's 300 units, 50.00 is due. No other bill is taken to have given a credit.
17. **A replacement that's left out of the file can pass for a rollover.** With an actual 6000, estimates of 6300 and 6600, and a new meter's actual 200 with `"charged": 0`, 4200 units are shared and 360.00 more is charged. The only sign is `dial rolled over`.
18. **The estimate of a meter that came and went within a bill is charged.** Take an actual 4000, a final 4100 and a new meter at 500 on 10 January, its final 600 and another at 0 on the 20th, and an estimate of 720 with `"charged": 32`. That carries on from the middle meter, but all 720 units are added, and 60.00 more is charged. It's held if the file starts at that meter's 500.
19. **Frequent rates round a tier away.** With 0.50 a unit above 40 a month, 40 units in April cost 4.00. Give the same rate again for each day, and they cost 8.00, since each day's limit is rounded down to 1.
20. **A `charged` that can't be right isn't questioned.** On the first reading it's ignored without a word, so a clerk who puts each on the reading that starts its bill isn't told. A `charged` of 3000 for a bill of 30.00 brings a credit of 2970.00.

### Gaps in the documents
- **README.md's advice on starting the next file doesn't say to change `meter_digits`** when a replacement is left out. Say that five digits were replaced by four, with at most 50 units a day. Then 9000, an estimate of 200 in July and 9900 in August bring a credit of 880.00 if the 5 stays. The right one is 30.00.
- NOTES.md says that a bill between two actual readings changes only through `charged` or a vacancy. It also changes if `confirmed_units` is a turn or more, as its ticket asked.
- If Python's process is killed, the exit code is 101, with a message and no report. README.md doesn't list that code.
