# rebill

After months of estimated bills, a real meter reading can dump all the missing usage into one expensive tier. `rebill` spreads that usage over the bills it belongs to, reprices each under the rates then in force, and prints old and corrected charges side by side. It changes no files.

## Running it
Building needs Python 3.11 or later and a C compiler. Keep `main.foreign` beside the program, since it holds the Python that validates dates and divides periods into months.

    stet build
    tmp/main examples/winter.json

```text
Account A-1042

                                             Old     Old  Corrected  Corrected  Corrected
First day   Last day    Reading  Kind      units  charge    reading      units     charge   Change  Notes
2025-10-01  2025-10-31    98850  estimate    250   39.30      98995        395      56.70   +17.40
2025-11-01  2025-11-30    99100  estimate    250   39.00      99454        459      64.08   +25.08
2025-12-01  2025-12-31    99350  estimate    250   39.30          7        553      75.66   +36.36  dial rolled over
2026-01-01  2026-01-31      600  actual     1250  305.15        600        593      87.83  -217.32  last estimate was 657 too low
2026-02-01  2026-02-28     1300  estimate    700  129.80       1045        445      72.10   -57.70
2026-03-01  2026-03-31      190  actual      140   30.45        190        395      66.15   +35.70  last estimate was 255 too high; meter replaced on 2026-03-16 at 1250
2026-04-01  2026-04-30      520  estimate    330   56.70          -          -          -        -  awaiting a real reading
Rebilled    6 bills                         2840  583.00                  2840     422.52  -160.48

Credit to the customer: 160.48
```

With no file, it reads standard input. `tmp/main examples/misread.json` shows a reading that's held for a clerk.

| Exit code | Meaning |
|-|-|
| 0 | The report is printed, and nothing is held. |
| 1 | The report is printed, and a reading is held. |
| 2 | The input is wrong or can't be read, or `main.foreign` is missing. |
| 3 | Output was lost. |
| 4 | Python's calendar gave an answer that failed its check. |

## The account file
One JSON object, as in [examples/winter.json](examples/winter.json). Dates are YYYY-MM-DD, and each list is in date order, with no date twice. Units are whole numbers, and prices have up to six decimal places. Unknown fields are refused.

| Field | What it holds |
|-|-|
| `account` | A name for the report. |
| `meter_digits` | The digits on the first meter's dial, from 1 to 12. |
| `max_daily_units` | The most that this customer could plausibly average in a day. |
| `min_daily_units` | The least. It's 0 if left out. |
| `seasonal_weights` | Twelve numbers from 0 to 1,000,000, with up to four places, January first: how much a *day* of that month uses, compared with the others. They're equal if left out. |
| `rates` | Each has `from`, `unit_price`, and optionally `daily_charge` and `tiers`. Units beyond a tier's `above` in a month cost its `unit_price`. A bill's days under one rate share one limit, so a quarter has three times `above`, whichever month uses it. A rate lasts until the next. |
| `readings` | Each has `date`, `kind` (`actual` or `estimate`) and `value`. The first must be actual, and each later one ends a bill on the day before its date. The optional `charged` is what that bill came to, without tax or anything else that the rates don't cover. Without it, the old charge is worked out from the readings, with no units for a reading that's behind the one before. An actual reading after the first may have `confirmed_units`, and any reading that ends a catch-up bill may have `customer_at_fault`. |
| `replacements` | Optional. Each has `date`, `old_final`, `new_initial` and `new_digits`, and may have `confirmed_units` for the old meter. Readings from that date on are of the new meter, and there must be at least one. |
| `back_billing` | Optional. It has `months`, from 1 to 120, which is how far back the utility may bill, and `rebill_date`, when this rebill goes out, which is no earlier than the last reading. |
| `vacancies` | Optional. Each has `first_day` and `last_day`, which are both included, and starts after the one before ends. Days outside the bills are ignored. An empty list or `null` counts as left out. |

## What's held
Usage is measured only between real readings, so a reading below an estimate is just an overestimate. A reading below the last *real* one is a rollover, if that's plausible. A confirmed reading is always trusted. Otherwise these are held, and their bills are left as they were:
- A real reading whose usage is outside the account's daily range.
- One that means nine tenths of a turn of the dial or more, since it could be a small step back. On four digits, that's 4998 after 5003, or 9998 after 3.
- One that comes so late that the dial could have gone round once more.
- An estimate that has taken the dial further from the last real reading than `max_daily_units` allows, unless the bills between the actual readings around it all give `charged`.
- A new meter's first estimate that's as far off as that, even with `charged`, until that meter has a real reading.
- Until then, and with or without `charged`, a first estimate that adds units to the new meter and also fits the old one. It fits if the dial of the reading that starts its bill can show it, and gets forward to it within `max_daily_units` times the bill's days.

That last rule goes by the numbers alone. It can't detect an estimate of the old meter that's behind the reading that starts its bill, or further ahead than `max_daily_units` allows, or an estimate of the new meter that's simply wrong. Any of those is charged if it's within the new meter's range, and the bill's notes end with how many units are `still estimated`. Nor can it tell a good estimate of the new meter that happens to fit the old one, so that's held too.

Bills that start from a held real reading are held too. After a hold, a real reading is trusted only if it's plausible from the last trusted one, is confirmed, or is a new meter's initial reading. One that fits only the held reading `can't be billed until an earlier hold is settled`, and nor can the bills that start from it. With actuals of 5000, 4000, 4300 and 5900, all three bills wait. **This can hold true readings,** such as all of those after a real jump, or after a mistake in the trusted reading itself.

These are held as a precaution, so **they can hold true readings.** They're listed in date order, and only for bills that no hold above covers, so one may appear once another is released.
- `could be a step back`: an estimate that's more than half a turn forward from the reading before it on its meter, as every short step back is. On four digits, that's 4998 after 5003, 9998 after 3, or a true 6000 after 0. The numbers can't show what its bill charged.
- `could be an estimate of the old meter`: a first estimate that fits the old meter, by the same test as above, once the new meter has a real reading. Its old charge could otherwise be refunded for units that were never billed. If it could also be a step back, it gets that reason.
- `means too much for the occupied days`: a real reading whose usage is above `max_daily_units` times the occupied days since the real reading before, if only some of those days are vacant. Standby use during a long vacancy is enough. The reading is still trusted, so later bills aren't held.

## Releasing a hold
Correct the reading or the range, and run it again. If a real reading is right, give it `confirmed_units`: what that meter recorded since its previous real reading, from 0 to 10^12. Nothing else releases usage of nine tenths of a turn or more.

    { "date": "2026-07-01", "kind": "actual", "value": 4500, "confirmed_units": 9500 }

The reading is then trusted, and its bills share exactly those units, which may be more than a turn. Its old bill is taken to have missed any whole turns. Estimates are judged as before, and if the previous real reading is held, so are the bills between the two.

To release readings that fit only a held one, settle the first hold: correct whichever of its two readings is wrong, or confirm the later. Confirming one further on frees only the bills after it.

Usage that `means too much for the occupied days` is also released by `confirmed_units`, but the occupied days then get all of it, in whatever tiers it reaches. If some was used while the customer was away, shorten or remove the vacancy instead.

The file is refused if the units don't take the dial from the previous real reading exactly to this one, or are on an estimate or the first reading.

An estimate can't be confirmed. If a held one is what was really billed, give `charged` for every bill between the actual readings around it, or since the last one if none follows. A new meter's first estimate also needs a real reading of that meter. Until there is one, set the estimate's `value` to `new_initial`, and give it `charged`.

## Vacancies
In [examples/vacant.json](examples/vacant.json) the customer was away all February, so it has `"vacancies": [{ "first_day": "2026-02-01", "last_day": "2026-02-28" }]`.

```text
Account V-1

                                             Old     Old  Corrected  Corrected  Corrected
First day   Last day    Reading  Kind      units  charge    reading      units     charge  Change  Notes
2026-01-01  2026-01-31      300  estimate    300   45.50        620        620      77.50  +32.00
2026-02-01  2026-02-28      600  estimate    300   44.00        620          0      14.00  -30.00  vacant for 28 days
2026-03-01  2026-03-31     1240  actual      640   79.50       1240        620      77.50   -2.00  last estimate was 20 too low
Rebilled    3 bills                         1240  169.00                  1240     169.00    0.00

No adjustment.
```

A vacant day gets no corrected units. The other days between the same two real readings share them by seasonal weight, or by days if those all weigh zero. Vacant days are also passed over where a bill's corrected units are divided at a change of rate or at a back-billing cutoff. A corrected bill's notes begin with how many it has.

A vacant day still pays its daily charge, and still counts towards the tiers' limits, `min_daily_units` and `max_daily_units`. So a long vacancy can leave a right reading held as too low, until it's confirmed. Usage is also held if it's more than `max_daily_units` allows for the occupied days alone. Old units, old charges and the number of units still estimated don't change.

**Units are never dropped.** If a meter moved although every day between two real readings is vacant, its units are shared and priced as if none of those days were. Nothing is held for that, so check the dates if a wholly vacant bill has units. The same goes for units still estimated, if all of the new meter's days in the bill are vacant.

## Writing off what was billed too late
[examples/late.json](examples/late.json) has `"back_billing": { "months": 12, "rebill_date": "2026-07-20" }`. Its table is the same as without that.

```text
Account B-1

                                             Old     Old  Corrected  Corrected  Corrected
First day   Last day    Reading  Kind      units  charge    reading      units     charge   Change  Notes
2025-01-01  2025-03-31      500  estimate    500   50.00        900        900      90.00   +40.00
2025-04-01  2025-06-30     1000  estimate    500   50.00       1810        910      91.00   +41.00
2025-07-01  2025-12-31     2000  estimate   1000  100.00       3650       1840     184.00   +84.00
2026-01-01  2026-06-30     5460  actual     3460  346.00       5460       1810     181.00  -165.00  last estimate was 1650 too low
Rebilled    4 bills                         5460  546.00                  5460     546.00     0.00

Written off: 81.00 for 2025-01-01 to 2025-06-30
Credit to the customer: 81.00
```

**A catch-up bill that hasn't gone out takes `"charged": 0`.** Otherwise it counts as already billed, as the last one does here. With that, this customer would get a further charge of 256.33, which includes that bill.

A *catch-up bill* ends on an actual reading or has a replacement. With the bills since the one before, it makes a *group*, and each group is judged separately. Held bills and those awaiting a real reading get no write-off. A date's *cutoff* is the same day of the month, `months` earlier, or that month's last day if it's shorter. A group has two sums, in which overcharges offset undercharges:
1. **What the catch-up came too late for.** This is what falls before the cutoff of the group's last reading, of each earlier bill's Change and of the catch-up bill's whole corrected charge.
2. **What this rebill comes too late for.** This is what falls before the cutoff of `rebill_date`, of every bill's Change, but no more than the group's total Change.

The larger, or the first on a tie, is written off if it's above zero. Its line gives the group's first day, and its last day before that sum's cutoff.

If a cutoff divides a bill, the earlier days are priced with their daily charges and their seasonal share of each meter's corrected units, rounded down, but without tiers. Under each rate, a unit costs the average that the whole corrected bill pays for a unit under that rate, leaving out daily charges, rounded down to six places. If the bill has no units under that rate, it costs `unit_price`. The fraction that falls before the cutoff is that price over the corrected charge. It's at most 1, and 0 if that charge is zero. Each bill's part is rounded to the nearest cent, with halves going to the higher amount.

If the customer blocked access, give the reading that ends the catch-up bill `"customer_at_fault": true`. That group's sum is then shown as `Not written off, customer at fault`. The field is refused, even if it's false, on any other reading or without `back_billing`.

## Limits
- **Rebilling the same history shows an earlier write-off again,** and takes it off the final credit or charge again, since the file can't record that it was given. Once a rebill is settled, start the next file at the last actual reading that it covered. Leave out the replacements up to that day, and that reading's `confirmed_units` and `customer_at_fault`, and give the current meter's `meter_digits`. If settled bills have to stay in the file, give each its corrected charge as `charged`. A catch-up bill that's longer than `months` still shows a write-off then. If its group's Changes are all zero, that was already given, so add it back to what the customer owes. If they aren't, compare it with the earlier report before crediting any of it.
- **A replacement's bill belongs wholly to the group that it ends.** Its days on the new meter go by that group's cutoffs and `customer_at_fault`, even if the new meter's first real reading comes much later.
- **A new meter's first estimate isn't compared with the old meter's final reading,** but only with the reading that starts its bill. After 40000, a confirmed final 44100 and a new meter at 43500, an estimate of 44200 adds 700 units, which the notes call `still estimated`. If it was an estimate of the old meter, add a real reading of the new one. Until there is one, set the estimate's `value` to `new_initial`, and give it `charged` with what its bill came to.

## What's proved
The proofs start from the file's fields, once its JSON is decoded, and end at the figures that the report is laid out from.

Several rules share one gap. An estimate may go backwards, or jump by more than `max_daily_units` allows or by at least nine tenths of a turn. From there to the next real reading, how far the estimates moved the dial is only tested, except as "Estimates" says below. That decides their old units, and whether they're too far off.

For every account that's rebilled:

**Readings and days**
- Each of the file's readings, replacements, rates and vacancies is used once, in order and unaltered, and its `back_billing` is read as it's written.
- Each day from the first reading up to the last is in exactly one bill.

**Units**
- The units that are priced add up exactly to the usage between real readings, across rollovers and replacements, and no bill gets a negative amount.
- That usage is exactly the `confirmed_units` where they're given. Where they aren't, corrected bills never share nine tenths of a turn or more.
- Between two real readings with an occupied day, corrected bills never share more than `max_daily_units` times the occupied days, unless that's confirmed.
- Each bill gets the share that the seasonal weights give its own days, passing over the vacant ones as described above.
- Counted from the real reading before, those units bring the dial to each corrected reading, and to exactly the value of the next real one.
- Only one kind of corrected bill has units that weren't measured. Until a new meter has a real reading, the bill in which it was put in also has the units of its first estimate, and never more of them than `max_daily_units` allows. They're never charged if that estimate also fits the old meter.

**Charges**
- A corrected charge is the price of the bill's own days and corrected units, with each day under the rate in force on it. Each rate's tiers apply to all of the bill's days under that rate together. The charge is rounded once, and is never negative.
- In a bill with a replacement, each meter's corrected units are priced on that meter's own days. A meter that's read on the day it was put in takes the bill's last day that isn't vacant, or its very last if they all are.
- An old charge is the `charged` that was given, or else the price of the bill's old units with no day taken as vacant. Two parts of that are only tested, and both affect the final credit or charge: finding the old units up to a real reading that isn't confirmed, as in most catch-up bills, and keeping each meter's old units on its own days.
- Outside the gap above, an estimate's old units are just what it added to the dial, however often the estimates go round.
- The old units from the last estimate to a confirmed reading are the confirmed units, less how far the estimates are taken to have moved the dial, less any whole turns. If the estimates had gone past the confirmed units, the reading counts as behind the one before.
- The totals are those of the corrected bills, and the final credit or charge is the difference between the old and the corrected total, less everything that's written off.

**Estimates**
- Which way an estimate went, and how far, doesn't depend on where on the dial the readings fall.
- No old or corrected charge of a corrected bill is worked out from an estimate that went back by less than half a turn. If one is worked out from an estimate that went forward by less than that, the estimate is taken to have billed just what it added.
- If a new meter's first estimate plausibly carries on from the reading that starts its bill, no corrected bill's old charge is worked out with units on the new meter for it.

**Vacancies**
- Wherever a meter's corrected units are divided, among bills, at a change of rate or at a cutoff, vacant days get none unless all of the days being divided are vacant. Vacancies outside those days don't affect that division.
- A wholly vacant bill has no corrected units, if each of its meters has an occupied day between the real readings on either side.
- Each bill's count of vacant days is exact. For the daily range, daily charges and tiers' limits, they count like any other day.

**Write-offs**
- The corrected bills are divided into groups at the catch-up bills, and each group's cutoffs, sum and dates are exactly those described above. Gathering those bills in date order is only tested. Without `back_billing` there are no write-offs.
- Write-offs never leave a customer worse off, and all else that's proved here holds with or without them.
- Unless the customer was at fault, a group's days before its catch-up's cutoff never cost more, after the write-off, than its earlier bills charged for them. Where the cutoff divides a bill, both its old and its corrected charge are divided by the fraction above, to the nearest cent.
- Unless the customer was at fault, a group that's wholly before the rebill's cutoff never brings a further charge.

**Holds**
- Whether one real reading is plausible from another doesn't depend on where on the dial the two fall.
- If the real readings and confirmed units are right, and unconfirmed usage stayed within `max_daily_units`, then the bills between two actual readings either charge for exactly their true usage or are all held, whatever the estimates were.
- The bills from one actual reading to the next, or to the latest estimate, are held together if they start from a held reading or have one that "What's held" lists. No others are. A hold never reaches past a confirmed actual reading.
- Corrected bills start from a reading that can be traced back, by plausible steps on one meter, to the first reading, a new meter's initial one or a confirmed one.
- A bill that isn't held is corrected if any of its days come before a real reading. Only the others await one.

src/promises.stet states the main promises, and `is_rebilled` in src/statement.stet has the exact rules. src/write_off_rules.stet has both for write-offs.

## What's only checked or tested
Nothing is proved about the Python. The days and divisions that it returns are checked on every call, and the proofs above hold for any answer that passes.

Besides the gaps named above, these are only tested:
- Decoding the JSON, and passing the account's daily range and seasonal weights on from it.
- That a valid file is accepted, and doesn't make the program stop. The proofs only cover an account that's rebilled.
- Which holds are listed and in what order, which reading and reason each names, and the notes beside a bill.
- That under one rate, the days before a cutoff take the same share of the units' cost as of the units.
- That a wrong `back_billing` or a misplaced `customer_at_fault` is refused, and that neither field changes a row or a hold.
- That wrong `vacancies` are refused, that an account has the same old units and old charges with and without its vacancies, and that the whole report is the same if none is in a bill.
- Putting the figures in the report's columns and write-off lines, the Change column, and the exit code.

src/model.tests compares every row, total, write-off and hold of the report with a day-by-day model. Its generated households have up to three tiers, dials of 3 to 12 digits, replacements, given charges, wrong readings, confirmed readings, back-billing limits, customers at fault, vacancies, estimates that go round the dial and estimates that no real reading follows. Another test checks that true usage is paid for at the price in force between its real readings. test/large.py tries 50,000 bills, 50,000 confirmed meters, 50,000 write-offs, 25,000 vacancies, a hold on each of 50,000 days and the largest numbers.
