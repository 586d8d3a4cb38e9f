# Notes

## Rules that must always hold
1. The redistributed units add up exactly to the usage between real readings. That's exactly the confirmed units if there are any, and otherwise less than nine tenths of a turn of the dial.
2. No period gets a negative amount.
3. Real readings are never altered.
4. Each day is priced under the rates in force on that day.
5. Nobody pays for a turn of the dial because an estimate was too high.
6. No bill is corrected from an implausible reading, which is held until a clerk corrects or confirms it, or from a reading that only a held one supports.
7. Where on the dial the readings fall affects neither whether a real reading is plausible nor which way an estimate went.
8. An estimate that plausibly carries on from the old meter never adds units to a corrected bill.
9. The back-billing limit never changes a bill's row, and never leaves a customer worse off.
10. Unless the customer was at fault, a group's days before its catch-up's cutoff never cost more, after the write-off, than its earlier bills charged for them.
11. Unless the customer was at fault, a group that's wholly before the rebill's cutoff never brings a further charge.
12. Vacancies never change a bill's old units or old charge, and change nothing in the report if no bill has a vacant day.
13. Between two real readings with an occupied day, corrected bills never share more than `max_daily_units` times the occupied days, unless that's confirmed.

## Other rules
- Only whole units are shared. What's rounded off one bill is carried into the next.
- A vacant day gets no corrected units. The other days between two real readings share them by seasonal weight, or by days if those all weigh zero. The same goes at a change of rate or a cutoff.
- A vacant day pays its daily charge, and counts towards the tiers' limits and the daily range. Usage that's within that range is still held if it's too much for the occupied days, but its reading is trusted.
- If every day between two real readings is vacant, the units are shared and priced as if none were, and nothing is held for that. The same goes for units still estimated, if all of the new meter's days in the bill are vacant.
- A corrected bill's notes begin with how many vacant days it has, even if they had to take units.
- When the rate changes within a bill, each meter's units are shared by seasonal weight among the rates of that meter's own days. Each rate has its own part of the tiers, which a replacement doesn't divide.
- An old charge is worked out in the same way, but with no day vacant. If one of the bill's readings was behind the one before, its net units are shared over the whole bill.
- A bill whose reading is behind the one before is taken to have given no credit. If it gave one, or the excess came off a later bill, `charged` has to say so, or the customer is refunded twice.
- The old units from the last estimate, if any, to a confirmed reading are the confirmed units, less how far the estimates had moved the dial, less any whole turns. If the estimates were ahead, the reading is behind by all of their excess, even if that's more than a turn.
- A bill says `dial rolled over` once for each meter whose corrected dial comes round to zero in it, however often it does.
- Units on a meter that's read on the day it was installed go to the last day of the bill that the reading ends. In the corrected bill, that's its last day that isn't vacant, if it has one.
- A tier's limit is for a calendar month. Part of a month gets a share of it, rounded to the nearest unit. A bill is rounded once, to the nearest cent. Halves go up.
- A bill between two actual readings is repriced too, so it changes only if its `charged` disagrees with the rates, a turn or more is confirmed, or a vacancy moves units across a change of rate.
- An estimate carries on from the estimate before it, so estimates can add up to more than a turn of the dial. It went forward if that's the shorter way round, or is within `max_daily_units` and under nine tenths of a turn. Otherwise it went back.
- An estimate is measured from the real reading instead if it's the first after that, follows one that's too far off, or would be a fall of over a tenth of a turn to behind the real reading. The same rule says which way it went.
- A replacement doesn't end a bill. Its two readings are real, so the old meter's estimates are corrected even if the new meter has only estimates so far. The bill for the replacement then takes the new meter's units from its first estimate, unless that's held.
- A replacement needs a final reading. For a dead meter, a clerk has to supply an agreed one.
- The bills between two actual readings are held together, and so are those that start from a held real reading.
- After a hold, a real reading is trusted only if it's plausible from the last trusted one, is confirmed, or is a new meter's initial reading. One that fits only the held reading is held too, and is listed as waiting for the earlier hold.
- A confirmation releases only its own reading. Its bills are still held if they start from a held reading, or have a held estimate.
- A step back, an estimate that fits the old meter after the new one is read, and usage that's too much for the occupied days don't hide one another. All are listed if no other hold covers their bills, and on one day the old meter's comes first.
- A new meter's first estimate may both fit the old meter and look like a step back. It's listed as an estimate of the old meter until the new one has a real reading, and as a step back after that.
- When two real readings disagree, the later one is held, and the report names both.
- Held bills, and those awaiting a real reading, are left out of the totals.
- A replacement on the day of a reading is in the bill that the reading ends, so that's the catch-up bill.
- When a bill's days before a cutoff are priced, each meter's units stay on that meter's days, and are shared among those days' rates afresh.
- A `back_billing` or `customer_at_fault` of `null` counts as left out, as a `charged` does.
