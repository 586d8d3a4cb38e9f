# rebill

After months of estimated bills, a real meter reading can put all of the missing usage into one bill, and so into an expensive price tier. `rebill` spreads that usage over the bills that it belongs to, and prices each again under the rates of its own days. It prints the old and corrected charges side by side, and holds doubtful readings for a clerk. It changes no files.

## Running it
You need Python 3.11 or later and a C compiler to build it. Keep `main.foreign` beside the program, since it holds the Python that reads dates.

    stet build
    tmp/main examples/quarter.json

That file describes a customer who pays 0.10 a unit, and 0.50 for each unit beyond 400 in a month. Two low estimates left 700 units for March.

```json
{
  "account": "A-1",
  "meter_digits": 5,
  "max_daily_units": 60,
  "rates": [
    { "from": "2026-01-01", "unit_price": 0.10, "tiers": [{ "above": 400, "unit_price": 0.50 }] }
  ],
  "readings": [
    { "date": "2026-01-01", "kind": "actual", "value": 1000 },
    { "date": "2026-02-01", "kind": "estimate", "value": 1100 },
    { "date": "2026-03-01", "kind": "estimate", "value": 1200 },
    { "date": "2026-04-01", "kind": "actual", "value": 1900 }
  ]
}
```

The report shares the 900 units among the three months, and none of them reaches the tier.

```text
Account A-1

                                             Old     Old  Corrected  Corrected  Corrected
First day   Last day    Reading  Kind      units  charge    reading      units     charge   Change  Notes
2026-01-01  2026-01-31     1100  estimate    100   10.00       1310        310      31.00   +21.00
2026-02-01  2026-02-28     1200  estimate    100   10.00       1590        280      28.00   +18.00
2026-03-01  2026-03-31     1900  actual      700  190.00       1900        310      31.00  -159.00  last estimate was 390 too low
Rebilled    3 bills                          900  210.00                   900      90.00  -120.00

Credit to the customer: 120.00
```

If you name no file, the program reads standard input. There are more examples: [seasons, a change of rate and a new meter](examples/winter.json), [a held reading](examples/misread.json), [a vacancy](examples/vacant.json) and [a write-off](examples/late.json). Each has its report beside it.

| Exit code | Meaning |
|-|-|
| 0 | The report is printed, and nothing is held. |
| 1 | The report is printed, and a reading is held. |
| 2 | The input is wrong or can't be read, or `main.foreign` is missing. |
| 3 | Output was lost. |
| 4 | Python's calendar gave an answer that failed its check. |
| 101 | The program stopped with a message and no report, as it does if Python's process is killed. |

## The account file
The file is one JSON object, and unknown fields are refused. Dates are YYYY-MM-DD, and each list is in date order, with no date twice. Units are whole numbers, and prices have up to six decimal places.

| Field | What it holds |
|-|-|
| `account` | This names the account in the report. |
| `meter_digits` | The first meter's dial has this many digits, from 1 to 12. |
| `max_daily_units` | This is the most that the customer could plausibly average in a day. |
| `min_daily_units` (optional) | This is the least, and is 0 if it's left out. |
| `seasonal_weights` (optional) | Twelve numbers, January first, say how much a *day* of each month uses, compared with the others. They're equal if they're left out. |
| `rates` | Each has `from` and `unit_price`, and lasts until the next. It may have a `daily_charge` and `tiers`. Units beyond a tier's `above` in a month cost that tier's `unit_price`. |
| `readings` | Each has a `date`, a `kind` (`actual` or `estimate`) and a `value`. The first must be actual, and each later one ends a bill on the day before its date. |
| `replacements` (optional) | Each has `date`, `old_final`, `new_initial` and `new_digits`. Readings from that date on are of the new meter, and there must be at least one. |
| `vacancies` (optional) | Each has a `first_day` and a `last_day`, which are both included. They can't overlap, and days outside the bills are ignored. |
| `back_billing` (optional) | Its `months`, from 1 to 120, say how far back the utility may bill. Its `rebill_date` is when this rebill goes out, and can't be before the last reading. |

A reading may also have `charged`, which is what its bill came to, without tax or anything else that the rates don't cover. Otherwise the old charge is worked out from the readings.

Actual readings and a replacement's two readings are all *real* ones, and usage is measured only between those. So a reading below an estimate just shows an overestimate, while one below the last real reading means that the dial rolled over, if that's plausible. Bills that come wholly after the last real reading are left as they were.

A vacant day gets no corrected units, since the other days between the same two real readings share them. It still pays its daily charge, and counts towards the tiers' limits and the daily range.

## Holds
Held bills are left as they were, and the report ends with a reason for each hold. The bills between two actual readings are held together. If a reading or the daily range is wrong, correct it and run the program again. **A true reading can be held too,** and there are three ways to release one.

- **Confirm a real reading.** Give it `confirmed_units`, which is what its meter recorded since the previous real reading. For an old meter's final reading, put that on the replacement. The units must take the dial exactly to the reading, and may be more than a turn. An estimate can't be confirmed.
- **Give the charges.** Put `charged` on every bill between the actual readings around an estimate, or since the last one if none follows.
- **Reset a new meter's first estimate.** Set its `value` to `new_initial`, and give it `charged`. Until that meter has a real reading, this estimate's units go into the corrected bill as `still estimated`, so giving the charges isn't enough.

| The report says | Cause | To release a true reading |
|-|-|-|
| `means more than max_daily_units` | The usage since the last real reading is above the daily range. | Confirm it. |
| `means less than min_daily_units` | The usage is below the range, as it may be after a long vacancy. | Confirm it. |
| `means too much for the occupied days` | Some but not all of the days were vacant, and the usage is above `max_daily_units` for the others. Standby use can be enough. | Confirm it, and the occupied days get all of it. If some was used while the customer was away, shorten or remove the vacancy instead. |
| `is lower than a rollover can explain` | A real reading is below the last, and a rollover would mean too much usage, or at least nine tenths of a turn. On four digits, 4998 after 5003 is held. | Confirm it, or add the replacement if one is missing. |
| `could be a small step back past zero` | A real reading is higher by at least nine tenths of a turn, as 9998 is after 3. | Confirm it. |
| `could hide a whole turn of the dial` | A real reading comes so late that the dial could have gone round once more, within `max_daily_units`. | Confirm it. |
| `can't be billed until an earlier hold is settled` | Its bills start from a held reading. After a hold, a real reading is trusted only if it's plausible from the last trusted one, is confirmed, or is a new meter's initial reading. | Correct or confirm the first held reading, or correct the one before it. Confirming a later one frees only the bills after that. |
| `is too far off to work out the old charges from` | An estimate is further from the last real reading than `max_daily_units` allows. | Give the charges. |
| `is too far off to bill the new meter from` | The charges are given, but a new meter's first estimate is that far off, and the meter has no real reading yet. | Add a real reading, or reset the estimate. |
| `could be an estimate of the old meter` | A new meter's first estimate adds units to it. But the old dial could have reached that value too, from the reading that starts the bill and within `max_daily_units`. | Give the charges once the new meter has a real reading. Until then, reset the estimate. |
| `could be a step back` | An estimate is more than half a turn forward from the reading before it, as every short step back is. On four digits, that's 4998 after 5003, but also a true 6000 after 0. | Give the charges, or reset it if it's the first estimate of a new meter that has no real reading. |

One hold can hide another on the same bills, so a new reason may appear once the first is released.

## Writing off what was billed too late
With `back_billing`, the report's table stays the same, but what was billed too late comes off the final amount. **Give a catch-up bill that hasn't gone out `"charged": 0`,** or it counts as already billed.

A *catch-up bill* ends on an actual reading or has a replacement. With the corrected bills since the one before, it makes a *group*. A date's *cutoff* is `months` earlier. Each group has two sums, in which overcharges offset undercharges, and the larger is written off if it's above zero.

1. The catch-up came too late for the days before the cutoff of the group's last reading. This sum has those days' part of each earlier bill's Change, and of the catch-up bill's whole corrected charge.
2. This rebill comes too late for the days before the cutoff of `rebill_date`. This sum has those days' part of every bill's Change, but is no more than the group's total Change.

If the customer blocked access, give the reading that ends the catch-up bill `"customer_at_fault": true`. That group's sum is then shown, but isn't written off.

[NOTES.md](NOTES.md) has the finer rules, such as how a cutoff divides a bill and how amounts are rounded.

## Limits
These concern prices.
- A bill's days under one rate share one limit for each tier, so a quarter has three times `above`, whichever month uses it.
- A change of rate can lose a vacancy's share of the tiers, since the vacant days' allowance doesn't carry across the change.
- Frequent changes of rate can round a tier away, since each rate's share of the limit is rounded to a whole unit.
- If a meter moved although every day between two real readings is vacant, those days are charged for the units, and nothing is held for that.

These concern readings.
- A plausible misreading is billed, and the true reading after it may be held.
- A replacement that's left out of the file can pass for a rollover, and the only sign is then the note `dial rolled over`.
- An estimate of a meter that came and went within one bill can be charged as the newest meter's usage.
- Any other wrong first estimate of a new meter can be charged too, if it's within that meter's range and doesn't follow plausibly from the reading that starts its bill. It isn't compared with the old meter's final reading. So check a bill with units `still estimated`, and if they're wrong, add a real reading or reset the estimate.

These concern old charges.
- `charged` is never questioned, and is ignored on the first reading.
- A bill whose reading is behind the one before is taken to have charged for no units, and to have given no credit. If the excess was already given back, `charged` has to say so, or it's refunded twice.
- A replacement's old bill nets an overestimate against the new meter's units, unless it gives `charged`.

These concern write-offs.
- A replacement's bill goes wholly by its own group's cutoffs and `customer_at_fault`, even for its days on the new meter.
- Rebilling the same history credits an earlier write-off again. So once a rebill is settled, start the next file at the last actual reading that it covered, with the current `meter_digits`. Leave out the replacements up to that day, and that reading's `confirmed_units` and `customer_at_fault`.
- If settled bills have to stay in the file, give each its corrected charge as `charged`. A catch-up bill that's longer than `months` still shows a write-off then, so compare it with the earlier report before you credit any of it.

## What's proved
The proofs hold for every account that's rebilled. They start from the file's decoded fields, and end at the figures that the report is laid out from.

- **Readings.** The file's readings, replacements, rates, vacancies and back-billing limit are used unaltered. Each day from the first reading up to the last is in exactly one bill.
- **Units.** The redistributed units add up exactly to the usage between real readings, and no bill gets a negative amount. Each bill gets its own days' seasonal share, and the shares bring the dial exactly to the next real reading.
- **Confirmations.** Corrected bills share exactly the confirmed units. Without a confirmation, they never share nine tenths of a turn or more, nor more than `max_daily_units` allows for the occupied days, if there are any.
- **Charges.** Each day is priced under the rate in force on it, and each meter's corrected units stay on its own days, if it has any. A corrected charge is rounded once, and is never negative. An old charge is the `charged` that was given, or else the price of the old units with no day vacant. The final amount is the corrected total, less the old total and the write-offs.
- **Estimates.** Which way an estimate went doesn't depend on where on the dial it falls. Estimates that each add plausible units are taken to have billed just those, however often they go round. No corrected bill's charges are worked out from an estimate that went back by less than half a turn.
- **New meters.** Only a replacement's corrected bill can have units that are still estimated, and never more than `max_daily_units` allows. An estimate that plausibly carries on from the old meter's reading at the start of its bill adds no units to a corrected bill, and no corrected bill's old charge is worked out with units on the new meter for it.
- **Vacancies.** Wherever a meter's corrected units are divided, vacant days get none, unless all of those days are vacant. Each bill's count of vacant days is exact.
- **Holds.** Suppose that the real readings and confirmations are right, and that other usage stayed within `max_daily_units`. Then the bills between two actual readings either charge for exactly their true usage or are all held, whatever the estimates were. Bills are held for the causes above and no others, and none is corrected from a reading that only a held one supports.
- **Write-offs.** Each group's sum and dates follow the rules above, and no write-off leaves a customer worse off. Unless the customer was at fault, the days before a catch-up's cutoff never cost more than the group's earlier bills charged for them, and a group that's wholly before the rebill's cutoff brings no further charge.

The main promises are in src/promises.stet. The exact rules are `is_rebilled` in src/statement.stet, and the files whose names end in `_rules.stet`.

## What's only tested
Nothing is proved about the Python. The dates and months that it returns are checked on every call, and the proofs hold for any answer that passes. The tests alone show that:

- the JSON is decoded rightly, and its daily range and seasonal weights are passed on;
- a valid file is accepted and doesn't stop the program, and a wrong one is refused;
- the old units are right up to an unconfirmed real reading, as in most catch-up bills, which affects the final amount;
- an estimate that goes back or jumps implausibly, and those after it, get the right old units, which also decide whether they're too far off;
- the right holds are listed, in order and with the right reasons, and each bill has the right notes;
- bills are gathered in date order for write-offs, and under one rate the days before a cutoff take the same share of the units' cost as of the units;
- `back_billing` changes no row or hold, and vacancies change no old units or charges, and nothing at all if they're outside the bills;
- the report's columns, its Change figures and the exit code are right.

The tests in src/model compare whole reports for generated households with a slow, day-by-day model. Those in src/cases have worked examples. test/large.py tries histories of 50,000 days and the largest numbers. To check everything, run `stet prove --thorough` and then `stet test --thorough --scripts`.
