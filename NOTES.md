# Notes

## Rules that must always hold
1. The redistributed units add up exactly to the usage between real readings. That's exactly the confirmed units if there are any, and otherwise less than nine tenths of a turn of the dial.
2. No period gets a negative amount.
3. Real readings are never altered.
4. Each day is priced under the rates in force on that day.
5. Nobody pays for a turn of the dial because an estimate was too high.
6. No bill is corrected from an implausible reading, which is held until a clerk corrects or confirms it, or from a reading that only a held one supports.
7. Where on the dial the readings fall affects neither whether a real reading is plausible nor which way an estimate went.
8. An estimate that plausibly carries on from the old meter never adds units to a corrected bill.
9. The back-billing limit never changes a bill's row, and never leaves a customer worse off.
10. Unless the customer was at fault, a group's days before its catch-up's cutoff never cost more, after the write-off, than its earlier bills charged for them.
11. Unless the customer was at fault, a group that's wholly before the rebill's cutoff never brings a further charge.
12. Vacancies never change a bill's old units or old charge, and change nothing in the report if no bill has a vacant day.
13. Between two real readings with an occupied day, corrected bills never share more than `max_daily_units` times the occupied days, unless that's confirmed.

## Other rules

### The file
- A seasonal weight is from 0 to 1,000,000, with up to four decimal places.
- `confirmed_units` is from 0 to 10^12, and is refused on an estimate or the first reading.
- `customer_at_fault` is refused, even if it's false, on a reading that ends no catch-up bill, or without `back_billing`.
- A `charged`, `back_billing`, `customer_at_fault` or `vacancies` of `null` counts as left out.
- A replacement needs a final reading. For a dead meter, a clerk has to supply an agreed one.

### Units and prices
- Only whole units are shared. What's rounded off one bill is carried into the next.
- If the occupied days all weigh zero, they share the units equally. If every day is vacant, the units are shared as if none were. Both also go for a change of rate, a cutoff and units that are still estimated.
- A replacement doesn't end a bill. The old meter's estimates are corrected even if the new meter has only estimates so far.
- A replacement on the day of a reading is in the bill that the reading ends. The new meter's units go to that bill's last day, or in the corrected bill to its last day that isn't vacant, if it has one.
- When the rate changes within a bill, each meter's units are shared by seasonal weight among the rates of that meter's own days. A replacement doesn't divide the tiers.
- A tier's limit is for a calendar month, and part of a month gets a share of it, rounded to the nearest unit. A bill is rounded to the nearest cent. Halves go up.
- A bill between two actual readings is repriced too.

### Old bills
- An old charge is priced as a corrected one is, but with no day vacant. If one of the bill's readings was behind the one before, its net units are shared over the whole bill.
- An estimate carries on from the estimate before it. It went forward if that's the shorter way round, or is within `max_daily_units` and under nine tenths of a turn. Otherwise it went back.
- An estimate is measured from the real reading instead if it's the first after that, follows one that's too far off, or would be a fall of over a tenth of a turn to behind the real reading. The same rule says which way it went.
- The old units from the last estimate, if any, to a confirmed reading are the confirmed units, less how far the estimates had moved the dial, less any whole turns. If the estimates were ahead, the reading is behind by all of their excess, even if that's more than a turn.

### Holds
- When two real readings disagree, the later one is held, and the report names both.
- A confirmation releases only its own reading. Its bills are still held if they start from a held reading, or have a held estimate.
- Three holds are *precautions*: an estimate that could be a step back, one that fits the old meter after the new one is read, and usage that's too much for the occupied days. They're listed only if no other kind of hold covers their bills, and they don't hide one another.
- A reading that's too much for the occupied days is still trusted, so later bills aren't held for it.
- A new meter's first estimate may both fit the old meter and look like a step back. It's listed as an estimate of the old meter until the new one has a real reading, and as a step back after that.
- Holds are listed in date order, and on one day the old meter's comes first.

### Write-offs
- A cutoff is on the same day of the month as its date, or on its month's last day if that month is too short.
- If a group's two sums tie, the first is used. A write-off's line gives the group's first day, and its last day before that sum's cutoff.
- If a cutoff divides a bill, the earlier days are priced with their daily charges and their seasonal share of each meter's corrected units, rounded down. Those units stay on that meter's days, and are shared among those days' rates afresh.
- Under each rate, such a unit costs the average that the whole corrected bill pays for one under that rate, leaving out daily charges, rounded down to six places. If the bill has no units under that rate, it costs `unit_price`.
- The fraction of a bill that falls before a cutoff is that price over the corrected charge. It's at most 1, and is 0 for a divided bill whose charge is zero. Each bill's part is rounded to the nearest cent, with halves going to the higher amount.

### The report
- Held bills, and those awaiting a real reading, are left out of the totals.
- A corrected bill's notes begin with how many vacant days it has, even if they had to take units, and end with how many units are still estimated.
- A bill says `dial rolled over` once for each meter whose corrected dial comes round to zero in it, however often it does.
