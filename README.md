# rebill

After months of estimated bills, a real meter reading can dump all the missing usage into one expensive tier. `rebill` spreads that usage over the bills it belongs to, reprices each under the rates then in force, and prints old and corrected charges side by side. It changes no files.

## Running it
Building needs Python 3.11 or later and a C compiler. Keep `main.foreign` beside the program, since it holds the Python that validates dates and divides periods into months.

    stet build
    tmp/main examples/winter.json

```text
Account A-1042

                                             Old     Old  Corrected  Corrected  Corrected
First day   Last day    Reading  Kind      units  charge    reading      units     charge   Change  Notes
2025-10-01  2025-10-31    98850  estimate    250   39.30      98995        395      56.70   +17.40
2025-11-01  2025-11-30    99100  estimate    250   39.00      99454        459      64.08   +25.08
2025-12-01  2025-12-31    99350  estimate    250   39.30          7        553      75.66   +36.36  dial rolled over
2026-01-01  2026-01-31      600  actual     1250  305.15        600        593      87.83  -217.32  last estimate was 657 too low
2026-02-01  2026-02-28     1300  estimate    700  129.80       1045        445      72.10   -57.70
2026-03-01  2026-03-31      190  actual      140   30.45        190        395      66.15   +35.70  last estimate was 255 too high; meter replaced on 2026-03-16 at 1250
2026-04-01  2026-04-30      520  estimate    330   56.70          -          -          -        -  awaiting a real reading
Rebilled    6 bills                         2840  583.00                  2840     422.52  -160.48

Credit to the customer: 160.48
```

With no file, it reads standard input. `tmp/main examples/misread.json` shows a reading that's held for a clerk.

| Exit code | Meaning |
|-|-|
| 0 | The report is printed, and nothing is held. |
| 1 | The report is printed, and a reading is held. |
| 2 | The input is wrong or can't be read, or `main.foreign` is missing. |
| 3 | Output was lost. |
| 4 | Python's calendar gave an answer that failed its check. |

## The account file
One JSON object, as in [examples/winter.json](examples/winter.json). Dates are YYYY-MM-DD, and each list is in date order, with no date twice. Units are whole numbers, and prices have up to six decimal places. Unknown fields are refused.

| Field | What it holds |
|-|-|
| `account` | A name for the report. |
| `meter_digits` | The digits on the first meter's dial, from 1 to 12. |
| `max_daily_units` | The most that this customer could plausibly average in a day. |
| `min_daily_units` | The least. It's 0 if left out. |
| `seasonal_weights` | Twelve numbers from 0 to 1,000,000, with up to four places, January first: how much a *day* of that month uses, compared with the others. They're equal if left out. |
| `rates` | Each has `from`, `unit_price`, and optionally `daily_charge` and `tiers`. Units beyond a tier's `above` in a month cost its `unit_price`. A rate lasts until the next. |
| `readings` | Each has `date`, `kind` (`actual` or `estimate`) and `value`. The first must be actual, and each later one ends a bill on the day before its date. The optional `charged` is what that bill came to, without tax or anything else that the rates don't cover. Without it, the old charge is worked out from the readings, with no units for a reading that's behind the one before. An actual reading after the first may have `confirmed_units`. |
| `replacements` | Optional. Each has `date`, `old_final`, `new_initial` and `new_digits`, and may have `confirmed_units` for the old meter. Readings from that date on are of the new meter, and there must be at least one. |

## What's held
Usage is measured only between real readings, so a reading below an estimate is just an overestimate. A reading below the last *real* one is a rollover, if that's plausible. A confirmed reading is always trusted. Otherwise these are held, and their bills are left as they were:
- A real reading whose usage is outside the account's daily range.
- One that means nine tenths of a turn of the dial or more, since it could be a small step back. On four digits, that's 4998 after 5003, or 9998 after 3.
- One that comes so late that the dial could have gone round once more.
- An estimate that has taken the dial further from the last real reading than `max_daily_units` allows, unless the bills between the actual readings around it all give `charged`.
- A new meter's first estimate that's as far off as that, even with `charged`, until that meter has a real reading.
- Until then, and with or without `charged`, a first estimate that adds units to the new meter and also fits the old one. It fits if the dial of the reading that starts its bill can show it, and gets forward to it within `max_daily_units` times the bill's days.

That last rule goes by the numbers alone. It can't detect an estimate of the old meter that's behind the reading that starts its bill, or further ahead than `max_daily_units` allows, or an estimate of the new meter that's simply wrong. Any of those is charged if it's within the new meter's range, and the bill's notes end with how many units are `still estimated`. Nor can it tell a good estimate of the new meter that happens to fit the old one, so that's held too.

## Releasing a hold
Correct the reading or the range, and run it again. If a real reading is right, give it `confirmed_units`: what that meter recorded since its previous real reading, from 0 to 10^12. Nothing else releases usage of nine tenths of a turn or more.

    { "date": "2026-07-01", "kind": "actual", "value": 4500, "confirmed_units": 9500 }

The reading is then trusted, and its bills share exactly those units, which may be more than a turn. Its old bill is taken to have missed any whole turns. Estimates are judged as before, and if the previous real reading is held, so are the bills between the two.

The file is refused if the units don't take the dial from the previous real reading exactly to this one, or are on an estimate or the first reading.

## What's proved
The proofs start from the file's fields, once its JSON is decoded, and end at the figures that the report is laid out from. For every account that's rebilled:

**Readings and days**
- Each of the file's readings, replacements and rates is used once, in order and unaltered.
- Each day from the first reading up to the last is in exactly one bill.

**Units**
- The units that are priced add up exactly to the usage between real readings, across rollovers and replacements, and no bill gets a negative amount.
- That usage is exactly the `confirmed_units` where they're given. Where they aren't, corrected bills never share nine tenths of a turn or more.
- Each bill gets the share that the seasonal weights give its own days.
- Counted from the real reading before, those units bring the dial to each corrected reading, and to exactly the value of the next real one.
- There's one exception. Until a new meter has a real reading, the bill for its replacement also has the units of its first estimate, and never more of them than `max_daily_units` allows. It has none if that estimate fits the old meter, however many meters were put in during the bill.

**Charges**
- A corrected charge is the price of the bill's own days and corrected units, with each day under the rate in force on it and each unit in its own tier, rounded once. It's never negative.
- In a bill with a replacement, each meter's units are priced on that meter's own days, or on the bill's last day if it has none.
- An old charge is the `charged` that was given, or else the price of the bill's old units.
- While each estimate since a real reading adds no more than `max_daily_units` allows, and under nine tenths of the dial, its old units are just what it added, however often the estimates go round the dial.
- The old units from the last estimate to a confirmed reading are the confirmed units, less how far the estimates are taken to have moved the dial, less any whole turns. If the estimates were ahead, it counts as behind them.
- The totals are those of the corrected bills, and the final credit or charge is the difference between the old and the corrected total.

**Holds**
- Whether one real reading is plausible from another doesn't depend on where on the dial the two fall.
- If the real readings and confirmed units are right, and unconfirmed usage stayed within `max_daily_units`, then the bills between two actual readings either charge for exactly their true usage or are all held, whatever the estimates were.
- The bills from one actual reading to the next, or to the latest estimate, are held together if they start from a held reading or have one that "What's held" lists. No others are. A hold never reaches past a confirmed actual reading.
- A bill that isn't held is corrected if any of its days come before a real reading. Only the others await one.

src/promises.stet states the main promises, and `is_rebilled` in src/statement.stet has the exact rules.

## What's only checked or tested
Nothing is proved about the Python. The days and divisions that it returns are checked on every call, and the proofs above hold for any answer that passes.

These are only tested:
- Decoding the JSON, and passing the account's daily range and seasonal weights on from it.
- That a valid file is accepted, and doesn't make the program stop. The proofs only cover an account that's rebilled.
- How far estimates are taken to have moved the dial once one has gone backwards or jumped, which is only proved to land on the estimate's value. The old units come from that, and so does whether an estimate is too far off.
- Which reading and reason a hold names, and the notes beside a bill.
- Putting the figures in the report's columns, the Change column, and the exit code.

src/model.tests compares every row, total and hold of the report with a day-by-day model. Its generated households have up to three tiers, dials of 3 to 12 digits, replacements, given charges, wrong readings, confirmed readings, estimates that go round the dial and estimates that no real reading follows. Another test checks that true usage is paid for at the price in force between its real readings. test/large.py tries 50,000 bills, 50,000 confirmed meters and the largest numbers.
