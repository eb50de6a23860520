# Notes

## Rules that must always hold
1. The leave that I earned equals what I took, what expired and what remains, exactly, even when I owe leave.
2. My leave that expires soonest is spent first.
3. A change in my working hours never alters what I earned before it.
4. An ambiguous rule is reported, and never settled silently.
5. If I take the leave that the report lists by the dates that it gives, I lose none. It lists no more than I have to take, apart from rounding.
6. A worked example is called correct only if the rules give its figure.
7. Unless I give `--through`, I'm told when someone who stays would start losing leave, if that's within README.md's limit.
8. Following a career further changes none of its earlier figures or verdicts.
9. A figure that's shown as a whole number is exactly that number.
10. No leave is advanced beyond the room, and none is refused while there's room.
11. I never end a day both owing leave and holding some.
12. Closing the office at weekends changes nothing in my report outside the "Take by" table, and never gives me a later date.
13. A comment never hides anything beyond its own line.
14. The order of a career's lines changes none of its totals, "Take by" rows or verdicts.
15. A reading is never said to give a figure instead of one with the same digits.

## Other rules

### Earning leave
- Paydays are the month's last day, the 15th as well for twice a month, and the leave year's last day for yearly. A leaver gets a last installment on their last day.
- An installment is prorated by the calendar days of its period and by weekly hours, even above full time. Payroll rounds each installment once, and nothing else.
- The extra payday that earns nothing is the leave year's 27th or 53rd. A leaver who worked part of its period earns nothing for that either.
- An award counts as earned, and toward the cap and the carryover limit. Its own date replaces the handbook's expiry date.

### Taking and losing leave
- A day goes in this order: expiry, the carryover limit, the installment, awards, repayment, leave taken, the cap. An example is about the end of its date, so leave still counts on its last day.
- Among grants that expire together, the oldest goes first.
- Leave over the cap counts as earned and then expired.
- A carryover deadline falls in the leave year after the grant's. `leave lasts` runs through the same day of the month, or the month's last if it's shorter. With neither, leave has no expiry date.
- Of an absence that's overdrawn, only the covered part counts as taken.
- An advance stands even if the room later shrinks.
- An installment that's still to come includes the days of its period that were already worked, at the hours of those days. One that's paid today is no longer to come.

### The report
- A leaver's balance is shown as remaining.
- "Take by" rows are in order of the dates that they give, and their leave can be taken ahead of those dates. Leave that's taken before the listed leave is granted comes out of other leave, or is advanced.
- Where not every weekend row can have its Friday, the nearest row that could have caused a loss goes back to its weekend, and then the next, until none is lost. Then each of those, earliest first, gets its Friday again if moving it alone loses nothing, until no more can. A loss counts in either calculation, and up to 50 years after the report's end, but an overdrawn absence isn't a loss. `--through` mustn't change a row's date, so a row doesn't get a Friday whose leave or room a longer report gives to a later row, nor one that's safe only with the Friday of a row that a shorter report lacks. The shorter reports that count are one that ends between a Saturday's rows and the Sunday's, and the shortest that lists a row whose Friday could spend leave that lasts longer.

### Reading a handbook
- February 29, in a rule, means the last day of February.
- An example can't state a negative figure, so a debt is stated as `owed`.
- Two lines agree if they come to the same thing, as 5 days and 40 hours do, or two paydays of one cycle, or the end of March 31 and the start of April 1. They have to do so under every length of day and start of the leave year that the handbook gives. Two `advance` lines also need the same form, even if both allow nothing.
- A line also ends at a lone carriage return, a vertical tab, a form feed, or one of Unicode's line or paragraph breaks, and each counts in line numbers.
- Dates are in the years 1000 to 9000, service steps up to 800 years and lifetimes up to 9,999 months, so that every date stays on the calendar. A number has at most 5,000 digits.
