# Leave Policy Examples

`leave` calculates paid leave under a handbook's rules. It follows each grant exactly, with Python's `fractions`, and again as payroll rounds it, with `decimal`. It reports ambiguous rules, incorrect examples, payroll's accumulated shortfall, and the last dates to take leave before it's forfeited.

## Running it
Building needs Python 3.11 or later and a C compiler. Keep the folder main.foreign beside the program.

    stet build
    tmp/main examples/handbook.txt
    tmp/main examples/handbook.txt --through 2032-01-01 --grants

A career's usual end is the day after the end of the leave year that follows its last line. If it has no "Take by" row by then, the report looks for the first, in either calculation and under the assumed readings. It looks only in the 50 leave years that begin at the usual end. If it finds one, the career ends on the first day of the leave year after that row's, just as if `--through` had named that day. Otherwise it keeps its usual end. With `--through`, a career ends on that date, or on its last line if that's later. A leaver's always ends on their last day.

Leave that has to be taken by the career's last day is listed, even if it would be lost on the next. `--grants` lists what became of each grant. This is part of the first report:

    Leave year from  By the rules  By payroll  Shortfall  Accumulated
    2026-01-01                 20       19.98       0.02         0.02
    2027-01-01                 20       19.98       0.02         0.04

    Starts losing leave on 2027-01-01.
    Take by     Or lose it to        By the rules  By payroll
    2026-12-31  the carryover limit             5        4.98
    2027-03-31  its expiry date                 3           3

Each "Take by" row is on top of those above it, and assumes that they were taken. So under a cap that loses the newest leave, the rows can come to less than expires if none is taken. Leave to take is rounded up, so that taking it leaves none to lose. To lose none in either calculation, take the larger figure in each row. But any amount beyond the balance is overdrawn, however small. So taking a rounded-up figure, or the larger of a row's two, can overdraw, unless there's room to advance it.

Under `advance up to 5 days a year`, what's advanced in that way can leave a later absence short of room, and so leave more to lose. Each column allows for its own rounding, if its rows are taken in the leave years of their dates. If you take the larger figures and that overdraws, enter them in the career and run it again.

A figure that begins with `~` was rounded for display, and the rest are exact. A figure has up to four places, or more if it's about an example that does. One that would then pass for a whole number gets the fewest extra places that show it isn't, as in `~4.99999`. If a reading would give a figure instead of one with the same digits, both get the fewest extra places that tell them apart, as in `6.66666 hours instead of 6.66667`. Trailing zeros are left off there too.

The exit code is 1 for an ambiguous rule, an incorrect example or a career that takes more leave than it has or can borrow. It's 2 if the input can't be used, 3 if the calculation failed its check or the report couldn't be written, and otherwise 0.

## Writing a handbook
It's a text file with the rules first and then the careers, as in [examples/handbook.txt](examples/handbook.txt). `#` begins a comment, which ends with its line. A page break ends a line too. Any amount of leave can be in `days` or `hours`. The first five rules are required.

| Rule | Other forms |
|-|-|
| `promise 20 days a year` | Add lines such as `promise 25 days a year after 5 years` |
| `a day is 8 hours` | |
| `full time is 40 hours a week` | |
| `accrue monthly` | `yearly`; `twice a month`; `weekly from 2027-01-08, 52 times a year`; `fortnightly from 2027-01-08, 26 times a year`. The date is any payday. If a year's extra payday earns leave too, end with `on every payday` instead |
| `payroll rounds down to 0.01 hours` | `up`, `half up`, `half even` |
| `the leave year starts on April 1` | It's January 1 otherwise |
| `cap the balance at 30 days, losing the newest leave` | `losing the leave that expires soonest` |
| `carry over at most 5 days` | |
| `carried leave expires at the end of March 31` | `at the start of` |
| `leave lasts 18 months` | |
| `advance up to 5 days at a time` | `up to 5 days a year`; `the rest of the leave year` |
| `the office is closed at weekends` | |

A rule is ambiguous if its wording has several readings, or if two lines settle one matter differently. If the handbook is vague, enter it as it stands: `payroll rounds to 0.01 hours`, `cap the balance at 30 days`, `carried leave expires on March 31`, `advance up to 5 days` or `accrue fortnightly from 2027-01-08`. If it contradicts itself, enter both lines. The report lists each reading, the first date on which it changes one of each career's four totals, and the examples that depend on it. It assumes the matter's first fully worded line, even if that fits no reading of a vague one, or else the first vague line's first reading. That line heads the finding. The other readings follow in the handbook's order, each just once, and are tried one at a time, not in combination. A reading is worded so that you can paste it into the handbook, with a capital for its month.

Below a heading such as `career Ann`, these lines can come in any order:

| Event | Meaning |
|-|-|
| `2026-01-01 works 40 hours a week` | The earliest starts the career, and the others change the hours |
| `2026-08-24 takes 10 days` | |
| `2026-09-14 receives 2 days` | An opening balance or an award. It can end with `to use through 2026-10-31` |
| `2026-12-31 example: earned 20 days` | A figure that the handbook prints: `earned`, `taken`, `expired`, `remaining`, `owed` or `available`. The first three count from the career's start, or can end with `since 2026-07-01` |
| `2027-06-30 leaves` | The last day of employment |

An example's whole number has to be exact. A figure such as 1.67 has to be right to the places that it prints, with halves rounded up.

## Leave in advance
If the handbook says "your 20 days are available from January 1", enter these with the other required rules:

    promise 20 days a year
    accrue yearly
    advance the rest of the leave year

    career Ann
      2026-01-01 works 40 hours a week
      2026-01-01 example: available 20 days
      2026-08-24 takes 10 days
      2026-08-24 example: owed 10 days

Leave that's held is spent first. The rest is advanced as far as there's room, and only what's beyond that is overdrawn. `available` is the leave held plus the room.

| Rule | The room, which is never below zero |
|-|-|
| `advance up to 5 days at a time` | That amount, less what's owed |
| `advance up to 5 days a year` | That amount, less all that was advanced in this leave year, repaid or not |
| `advance the rest of the leave year` | The installments whose paydays are still to come in this leave year, less what's owed. Later days are valued at the current working hours. Service steps are foreseen, but awards, changes in hours and leaving aren't. On a leaver's last day, none is still to come |

An advance counts as taken on its date, and makes Remaining negative. Later installments and awards repay it, oldest advance first, and what's owed never expires. Each calculation has its own debt and room. The report lists the advances:

    Advanced on  By the rules   Repaid on  By payroll   Repaid on
    2026-02-16        ~3.3333  2026-03-31     ~3.3338  2026-04-30

"Repaid on" is the day when the last of it is repaid, `unpaid` if some is owed at the career's end, or `-` if that calculation advanced nothing. A line below says what a leaver owes. With `--grants`, a repayment is Taken in its grant's row, and a closing debt has a last row, `owed`.

## Weekends
With `the office is closed at weekends`, a "Take by" date on a Saturday or a Sunday is given as the Friday before, even in an earlier month or leave year. Rows keep their figures and aren't merged, so several can share a Friday. Nothing else in the report changes. "Starts losing leave on" gives the day of the loss, and where a career ends, and which rows it has, go by the dates before they're moved. Holidays aren't known.

**A row keeps its weekend date if taking it on the Friday would lose leave,** then or later, with the other rows on the dates given. A loss in a longer or a shorter report counts too. Leave isn't granted early, so such a row needs your attention, and is marked, as in `2028-12-31 (Sunday)` or `2033-12-31 (Saturday)`. It happens when:
- The leave isn't granted until that weekend, and the Friday hasn't enough other leave or room to advance it. That's usual under `accrue yearly`, when the leave year ends at a weekend.
- The Friday would spend leave that lasts longer, and leave the weekend's grant to expire.
- Under `advance up to 5 days a year`, the Friday would use room that's needed later, or the larger figures would leave it none.
- The career starts at that weekend.

## How the rules are applied
These have one meaning here, and aren't reported as ambiguous:
- The carryover limit takes the leave that expires soonest.
- For a cap that loses the newest leave, an award is newer than that day's installment. Among one date's awards, the cap takes first what expires soonest, and of those that expire together, the later line's.
- `after 5 years` means from the fifth anniversary of the career's start.
- `leave lasts` includes its last day. Under `leave lasts 18 months`, leave granted on 2026-01-31 can be taken through 2027-07-31.
- An award's own date doesn't save it from the carryover limit.

Part-timers have the same day, cap, carryover limit and `advance up to` amount as everyone.

Leave is granted at the end of its pay period, and listed leave can't be taken before it's granted, except as an advance. So under `accrue yearly`, leave can have to be taken on the very day that it's granted.

Under `26 times a year` or `52 times a year`, a leave year's extra payday earns nothing, so a whole year's work can earn less than the promise. Someone who works just 2026, with fortnightly paydays from January 1, earns about 19.29 of 20 days. That's a real result of such a handbook, and isn't counted as payroll's shortfall.

## What's proved, checked and tested
Nothing is proved about the Python. It works out each grant, absence and loss, and sends them as entries to a ledger in Stet. The report's figures come from that ledger. That the "Take by" rows have the right amounts and deadlines, so that taking them loses nothing, is only tested.

**Proved:**
- In that ledger, leave earned equals leave taken, expired and remaining, exactly, in all and for each grant, even while leave is owed. No grant is overdrawn, and no entry lowers what was earned. Spent leave counts as taken and forfeited leave as expired, and each comes out of the grant that its entry names. An advance counts as taken, and is owed until a grant repays it, which isn't counted a second time.
- The totals for any date are exactly what Python's entries up to that date come to, and they balance in the same way. What's owed and what's available also follow exactly from those entries. Putting them in the report's tables is only tested, and so are the lists of losses, refusals and advances, with their dates of repayment.
- Each worked example is judged by those figures, for its own dates and in its own unit. The verdict goes by the rules' figure, and not payroll's. An example is correct if and only if a whole number is exact, or a decimal is right to its places. Reading the example and printing the verdict are only tested.
- A figure gets enough decimal places that it rounds to a whole number only if it's exactly that number. That no fewer places would do is only tested, and so is writing out the digits.
- Two different figures can be told apart at the places that are chosen for them. That no fewer would do is only tested, and so is using them in a finding.
- Within a pay period, each day is counted once, at the working hours in force on it, and never at hours that began later. Which days a period covers, whether it earns leave, and how much, are only tested.
- A rule is found ambiguous if and only if one of its readings disagrees with the assumed one. Each different reading is handed to the report. A finding assumes a vague line only if its matter has no fully worded one. That it's the first such line is only tested. Amounts agree if and only if they're worth the same hours, under each length of day that's given. Whether two pay cycles or two deadlines agree is only tested, as are recognizing vague wording, calculating by the assumed reading and printing the finding.
- Moving dates off weekends adds, drops and merges no "Take by" row, and changes neither a row's figures nor the day of the first loss. A date either stays, or moves from a Saturday or a Sunday to the Friday just before, so it's never later. Which weekend dates move, if any, is only tested, as are printing the rows and that the rule changes nothing else in the report.
- A handbook counts as faulty if and only if it has an ambiguous rule, an incorrect example, or a listed refusal of leave in either calculation. Turning that into the exit code is only tested.

These proofs cover the calls that return, and not one that panics.

**Checked on every run,** with no report if a check fails:
- The leave that expires soonest is spent first, expired leave isn't spent, a deadline takes leave only on its own date, and no leave is refused while some remains or there's room to advance it. Leave is advanced only when none is held, and never beyond the room. No more is repaid than is owed, and the leave that expires soonest repays first. The ledger is proved to accept just the entries that keep its rules. It takes Python's word for each grant's size and expiry date, for how much leave was asked for, for the limit on advances and when it starts again, and for what a cap or a carryover limit takes, so those are only tested.
- No day ends with leave both owed and held.
- No expired leave is left in the closing balance.
- Reducing a fraction doesn't change its value.

**Only tested:** reading the file, the calendar, the sizes of installments, payroll's rounding, caps, carryover, the installments still to come and the report. Generated careers have every schedule, rounding mode and form of advance, any leave year and deadline, and leavers. They last up to 830 days, and test that:
- Each day's totals, debt, available leave, losses and refusals match a day-by-day model, and so do the printed totals, shortfalls, advances, refusals and verdicts.
- A conflicting line is reported with the first difference that the model finds, and the rest of the report follows the assumed reading.
- Shuffling a career's events changes nothing in its report, apart from the `--grants` tables.
- A change in hours alters no earlier figure, nor what the earlier days of its pay period earned.
- Taking the printed "Take by" figures leaves nothing to lose, whether on their dates or as early as the last grant on or before each. Under a yearly limit on advances, the larger of each row's two is tested unless one of the career's own absences, after the first row's date, is then overdrawn. Taking any less, beyond their rounding, loses some. A report that ends sooner has the same rows up to its last day.
- Closing the office at weekends changes nothing outside the "Take by" table, and in it only moves weekend dates to their Fridays, or marks them. Taking the rows on the dates given leaves nothing to lose, with the same exception for the larger figures. A row keeps its weekend date only if its Friday is before the career starts, or if moving it alone would lose leave, in that report or in a longer or shorter one. Following a career further changes none of its dates.

Others are run to the 50-year limit, under a high cap or carryover limit, a long lifetime or an award with a distant date. They test that the report names the first loss and ends where it should, and that going further changes no earlier total, refusal or verdict. Figures near a whole number, or near each other, are compared with a model that adds a place at a time, and each rule that names a month is tried with every month, in any mix of capitals.
