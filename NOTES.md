# Notes

## Open questions for the owner
- **What did the old bills charge?** SPEC.md's inputs don't include them. So an old bill is priced from its readings, unless the file gives what it `charged`. A bill whose reading is behind the one before is taken to have charged for no units and given no credit. If the billing system did give a credit there, `charged` has to say so, or the customer is refunded twice. The same goes if it took the excess off a later bill.
- **What is implausible?** Each account gives its own range of units a day, since no one figure suits both a flat and a factory.
- **What is a tier's limit counted over?** A calendar month, with a share of it for part of a month.
- **How does a clerk confirm a reading that's right?** A customer who really used nine tenths of the dial or more between real readings can be held whatever the range is. The alternative is a field that confirms a reading and its turns.

## Rules that must always hold
1. The redistributed units add up exactly to the usage between real readings.
2. No period gets a negative amount.
3. Real readings are never altered.
4. Each day is priced under the rates in force on that day.
5. Nobody pays for a turn of the dial because an estimate was too high.
6. No bill is corrected from an implausible reading. It's held for a clerk.
7. Whether a real reading is plausible doesn't depend on where on the dial the real readings fall.
8. Corrected bills never share nine tenths of a turn or more between two real readings.
9. An estimate that plausibly carries on from the old meter never adds units to a corrected bill.

## Other rules
- Only whole units are shared. What's rounded off one bill is carried into the next.
- If every day between two real readings has a seasonal weight of zero, the units are shared by days.
- When the rate changes within a bill, each meter's units are shared by seasonal weight among the rates of that meter's own days. Each rate has its own part of the tiers, which a replacement doesn't divide.
- An old charge is worked out in the same way, unless one of the bill's readings was behind the one before. Then its net units are shared over the whole bill.
- Units on a meter that's read on the day it was installed go to the last day of the bill that the reading ends.
- A tier's limit for part of a month is rounded to the nearest unit. A bill is rounded once, to the nearest cent. Halves go up.
- A bill between two actual readings is repriced too, so it changes only if its `charged` disagrees with the rates.
- An estimate carries on from the estimate before it, so estimates can add up to more than a turn of the dial. It went forward if that's the shorter way round, or is within `max_daily_units` and under nine tenths of a turn. Otherwise it went back.
- An estimate is measured from the real reading instead if it's the first after that, follows one that's too far off, or would be a long fall to behind the real reading.
- A replacement doesn't end a bill. Its two readings are real, so the old meter's estimates are corrected even if the new meter has only estimates so far. The bill for the replacement then takes the new meter's units from its first estimate, unless that's held.
- A replacement needs a final reading. For a dead meter, a clerk has to supply an agreed one.
- The bills between two actual readings are held together, and so are those that start from a held real reading.
- After a hold, a real reading is trusted if it's plausible from either the held one or the last trusted one. A new meter's initial reading is always trusted.
- When two real readings disagree, the later one is held, and the report names both.
- Held bills, and those awaiting a real reading, are left out of the totals.
