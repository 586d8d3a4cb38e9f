# Notes

## Open questions for the owner
- **What did the old bills charge?** SPEC.md's inputs don't include them. So an old bill is priced from its readings, unless the file gives what it `charged`. A bill whose reading is behind the one before is taken to have charged for no units and given no credit. If the billing system did give a credit there, `charged` has to say so, or the customer is refunded twice.
- **What is implausible?** Each account gives its own range of units a day, since no one figure suits both a flat and a factory.
- **What is a tier's limit counted over?** A calendar month, with a share of it for part of a month.

## Rules that must always hold
1. The redistributed units add up exactly to the usage between real readings.
2. No period gets a negative amount.
3. Real readings are never altered.
4. Each day is priced under the rates in force on that day.
5. Nobody pays for a turn of the dial because an estimate was too high.
6. No bill is corrected from an implausible reading. It's held for a clerk.
