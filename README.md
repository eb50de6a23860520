# Leave Policy Examples

`leave` is a command for a personnel officer who wants to know what a staff handbook's rules on paid leave come to. You give it the rules and some sample careers. It tells you which rules are ambiguous, which of the handbook's worked examples are wrong, how far payroll's rounding falls short of the promise, and by when each person has to take leave in order to lose none.

It calculates everything twice: exactly, with Python's `fractions`, and as payroll rounds it, with `decimal`. The books that record the results are proved to balance, but the calculation itself is only tested. [The last section](#whats-proved-checked-and-tested) says just what's proved.

## A first report
This handbook is in [examples/short.txt](examples/short.txt). It has six rules and one career, whose last line is a worked example to check.

    promise 20 days a year
    a day is 8 hours
    full time is 40 hours a week
    accrue monthly
    payroll rounds down to 0.01 hours
    carry over at most 5 days

    career Ann
      2026-01-01 works 40 hours a week
      2026-08-24 takes 10 days
      2026-12-31 example: earned 20 days

Build the program with `stet build`, which needs Python 3.11 or later and a C compiler. If you move the program, keep the folder main.foreign beside it. Then run it:

    tmp/main examples/short.txt

It prints this report:

    Ann, 2026-01-01 to 2028-01-01, in days

      Leave year from  By the rules  By payroll  Shortfall  Accumulated
      2026-01-01                 20      19.995      0.005        0.005
      2027-01-01                 20      19.995      0.005         0.01

      On 2028-01-01  Earned  Taken  Expired  Remaining
      By the rules       40     10       25          5
      By payroll      39.99     10    24.99          5

      Starts losing leave on 2027-01-01.
      Take by     Or lose it to        By the rules  By payroll
      2026-12-31  the carryover limit             5       4.995
      2027-12-31  the carryover limit            20      19.995

      Correct: line 11, earned 20 days, as of 2026-12-31.
        But payroll gives 19.995.

    0 ambiguous rules, 0 incorrect examples, 0 overdrawn careers.

The report is in the unit of the basic promise, and gives each figure by the rules and by payroll.
- The first table shows what Ann earns in each leave year. Payroll rounds each installment down, and so gives her 0.005 days a year too little. A negative shortfall would mean that it gives too much.
- The second has her totals on the last day, if she takes just the leave that her career lists.
- The "Take by" table says how much more she has to take, and by when, to lose none.
- An example is correct if the rules give its figure, as they do here. If payroll's differs, that's shown too.

[examples/handbook.txt](examples/handbook.txt) is a longer sample, with an ambiguous rule and some incorrect examples.

## Options and exit codes
`--through 2032-01-01` follows each career to that date, and `--grants` lists what became of each grant of leave. Give `-` as the file to read standard input.

| Exit code | Meaning |
|-|-|
| 0 | The handbook has none of the faults below. It can still have a shortfall, or leave that's lost. |
| 1 | A rule is ambiguous, an example is incorrect, or a career takes more leave than it has or can borrow. |
| 2 | The input can't be used. |
| 3 | The calculation failed its own check, or the report couldn't be written. |

## Writing a handbook
A handbook is a text file with the rules first and then the careers. `#` begins a comment, which ends with its line. A page break ends a line too. Any amount of leave can be in `days` or `hours`.

### Rules
The first five are required.

| Rule | Other forms |
|-|-|
| `promise 20 days a year` | Add lines such as `promise 25 days a year after 5 years` |
| `a day is 8 hours` | |
| `full time is 40 hours a week` | |
| `accrue monthly` | `yearly`; `twice a month`; `weekly from 2027-01-08, 52 times a year`; `fortnightly from 2027-01-08, 26 times a year`. The date is any payday. If a year's extra payday earns leave too, end with `on every payday` instead |
| `payroll rounds down to 0.01 hours` | `up`, `half up`, `half even` |
| `the leave year starts on April 1` | It's January 1 otherwise |
| `cap the balance at 30 days, losing the newest leave` | `losing the leave that expires soonest` |
| `carry over at most 5 days` | |
| `carried leave expires at the end of March 31` | `at the start of` |
| `leave lasts 18 months` | |
| `advance up to 5 days at a time` | `up to 5 days a year`; `the rest of the leave year` |
| `the office is closed at weekends` | |

### Careers
Below a heading such as `career Ann`, these lines can come in any order:

| Event | Meaning |
|-|-|
| `2026-01-01 works 40 hours a week` | The earliest starts the career, and the others change the hours |
| `2026-08-24 takes 10 days` | |
| `2026-09-14 receives 2 days` | An opening balance or an award. It can end with `to use through 2026-10-31` |
| `2026-12-31 example: earned 20 days` | A figure that the handbook prints: `earned`, `taken`, `expired`, `remaining`, `owed` or `available`. The first three count from the career's start, or can end with `since 2026-07-01` |
| `2027-06-30 leaves` | The last day of employment |

Leave is charged whole on its date. So a holiday that runs past a deadline has to be entered in two parts, one on each side of it.

An example's whole number has to be exact. A figure such as 1.67 has to be right to the places that it prints, with halves rounded up.

### Ambiguous rules
A rule is ambiguous if its wording has several readings, or if two lines settle one matter differently. If the handbook contradicts itself, enter both lines. If it's vague, enter it as it stands, in one of these forms:
- `payroll rounds to 0.01 hours`
- `cap the balance at 30 days`
- `carried leave expires on March 31`
- `advance up to 5 days`
- `accrue fortnightly from 2027-01-08`

The report lists each reading, the first date on which it changes one of each career's four totals, and the examples that depend on it. "No sample career's totals would change" looks only as far as each career's end. A reading is worded so that you can paste it into the handbook, with a capital for its month.

The figures assume the matter's first fully worded line, even if that fits no reading of a vague one, or else the first vague line's first reading. That line heads the finding. The other readings follow in the handbook's order, each just once, and are tried one at a time, not in combination.

### Leave in advance
If the handbook says "your 20 days are available from January 1", enter these with the other required rules:

    promise 20 days a year
    accrue yearly
    advance the rest of the leave year

    career Ann
      2026-01-01 works 40 hours a week
      2026-01-01 example: available 20 days
      2026-08-24 takes 10 days
      2026-08-24 example: owed 10 days

Leave that's held is spent first. The rest is advanced as far as there's room, and only what's beyond that is overdrawn. `available` is the leave held plus the room.

| Rule | The room, which is never below zero |
|-|-|
| `advance up to 5 days at a time` | That amount, less what's owed |
| `advance up to 5 days a year` | That amount, less all that was advanced in this leave year, repaid or not |
| `advance the rest of the leave year` | The installments whose paydays are still to come in this leave year, less what's owed. Later days are valued at the current working hours. Service steps are foreseen, but awards, changes in hours and leaving aren't. On a leaver's last day, none is still to come |

An advance counts as taken on its date, and makes Remaining negative. Later installments and awards repay it, oldest advance first, and what's owed never expires. Each calculation has its own debt and room. The report lists the advances:

    Advanced on  By the rules   Repaid on  By payroll   Repaid on
    2026-02-16        ~3.3333  2026-03-31     ~3.3338  2026-04-30

"Repaid on" is the day when the last of it is repaid, `unpaid` if some is owed at the career's end, or `-` if that calculation advanced nothing. A line below says what a leaver owes. With `--grants`, a repayment is Taken in its grant's row, and a closing debt has a last row, `owed`.

### Weekends
With `the office is closed at weekends`, a "Take by" date on a Saturday or a Sunday is given as the Friday before, even in an earlier month or leave year. Rows keep their figures and aren't merged, so several can share a Friday. Nothing else in the report changes. "Starts losing leave on" gives the day of the loss, and where a career ends, and which rows it has, go by the dates before they're moved. Holidays aren't known.

**A row keeps its weekend date if taking it on the Friday would lose leave,** then or later, with the other rows on the dates given. A loss in a longer or a shorter report counts too. Leave isn't granted early, so such a row needs your attention, and is marked, as in `2028-12-31 (Sunday)` or `2033-12-31 (Saturday)`. It happens when:
- The leave isn't granted until that weekend, and the Friday hasn't enough other leave or room to advance it. That's usual under `accrue yearly`, when the leave year ends at a weekend.
- The Friday would spend leave that lasts longer, and leave the weekend's grant to expire.
- Under `advance up to 5 days a year`, leave would be lost because the Friday uses room that's needed later, or because the larger figures leave it no room.
- The career starts at that weekend.

## The fine points
### Following the "Take by" rows
"Take by" is the day by which to finish the leave. Each row is on top of those above it, and assumes that they were taken. So under a cap that loses the newest leave, the rows can come to less than expires if none is taken.

Leave is granted at the end of its pay period, and listed leave can't be taken before it's granted, except as an advance. So under `accrue yearly`, leave can have to be taken on the very day that it's granted.

Leave to take is rounded up, so that taking it leaves none to lose. To lose none in either calculation, take the larger figure in each row. But any amount beyond the balance is overdrawn, however small. So taking a rounded-up figure, or the larger of a row's two, can overdraw, unless there's room to advance it.

Under `advance up to 5 days a year`, what's advanced in that way can leave a later absence short of room, and so leave more to lose. Each column allows for its own rounding, if its rows are taken in the leave years of their dates. The larger figures lose nothing, unless one of the career's own absences after the first row's date is then overdrawn. If you take them and that overdraws, enter them in the career and run it again.

### Where a career ends
A leaver's career always ends on their last day. With `--through`, any other ends on that date, or on its last line if that's later.

Otherwise, a career's usual end is the day after the end of the leave year that follows its last line. If it has no "Take by" row by then, the report looks for the first, in either calculation and under the assumed readings. It looks only in the 50 leave years that begin at the usual end. If it finds one, the career ends on the first day of the leave year after that row's, just as if `--through` had named that day. If not, it keeps its usual end.

Leave that has to be taken by the career's last day is listed, even if it would be lost on the next.

### How figures are written
A figure that begins with `~` was rounded for display, and the rest are exact. A figure has up to four places, or more if it's about an example that does. One that would then pass for a whole number gets the fewest extra places that show it isn't, as in `~4.99999`. If a reading would give a figure instead of one with the same digits, both get the fewest extra places that tell them apart, as in `6.66666 hours instead of 6.66667`. Trailing zeros are left off there too.

### How the rules are applied
These have one meaning here, and aren't reported as ambiguous:
- The carryover limit takes the leave that expires soonest.
- For a cap that loses the newest leave, an award is newer than that day's installment. Among one date's awards, the cap takes first what expires soonest, and of those that expire together, the later line's.
- `after 5 years` means from the fifth anniversary of the career's start.
- `leave lasts` includes its last day. Under `leave lasts 18 months`, leave granted on 2026-01-31 can be taken through 2027-07-31.
- An award's own date doesn't save it from the carryover limit.
- With both `leave lasts` and a carryover deadline, the earlier applies. The two aren't reported as a conflict.

Part-timers have the same day, cap, carryover limit and `advance up to` amount as everyone.

Under `26 times a year` or `52 times a year`, a leave year's extra payday earns nothing, so a whole year's work can earn less than the promise. Someone who works just 2026, with fortnightly paydays from January 1, earns about 19.29 of 20 days. That's a real result of such a handbook, and isn't counted as payroll's shortfall.

## What's proved, checked and tested
Python works out each grant, absence and loss, and sends them as entries to a ledger in Stet. The report's figures come from that ledger. **Nothing is proved about the Python.** That the "Take by" rows have the right amounts and deadlines, so that taking them loses nothing, is only tested.

`stet prove --thorough` checks the proofs, and `stet test --thorough --scripts` runs the tests.

### Proved
Each subject says what's proved, and what lies beside it and is only tested. The proofs cover the calls that return, and not one that panics.

**The ledger**
- Leave earned equals leave taken, expired and remaining, exactly, in all and for each grant, even while leave is owed.
- No grant is overdrawn, and no entry lowers what was earned.
- Spent leave counts as taken and forfeited leave as expired, and each comes out of the grant that its entry names.
- An advance counts as taken, and is owed until a grant repays it, which isn't counted a second time.

**Totals**
- The totals for any date are exactly what Python's entries up to that date come to, and they balance in the same way. What's owed and what's available also follow exactly from those entries.
- *Only tested:* putting them in the report's tables, and the lists of losses, refusals and advances, with their dates of repayment.

**Worked examples**
- Each is judged by those totals, for its own dates and in its own unit. The verdict goes by the rules' figure, and not payroll's.
- An example is correct if and only if a whole number is exact, or a decimal is right to its places.
- *Only tested:* reading the example and printing the verdict.

**Working hours**
- Within a pay period, each day is counted once, at the working hours in force on it, and never at hours that began later.
- *Only tested:* which days a period covers, whether it earns leave, and how much.

**Ambiguous rules**
- A rule is found ambiguous if and only if one of its readings disagrees with the assumed one. Each different reading is handed to the report.
- A finding assumes a vague line only if its matter has no fully worded one.
- Amounts agree if and only if they're worth the same hours, under each length of day that's given.
- *Only tested:* that the assumed line is the first of its kind, whether two pay cycles or two deadlines agree, recognizing vague wording, calculating by the assumed reading and printing the finding.

**Decimal places**
- A figure gets enough places that it rounds to a whole number only if it's exactly that number.
- Two different figures can be told apart at the places that are chosen for them.
- *Only tested:* that no fewer places would do in either case, writing out the digits, and using the two figures in a finding.

**Weekends**
- Moving dates off weekends adds, drops and merges no "Take by" row, and changes neither a row's figures nor the day of the first loss.
- A date either stays, or moves from a Saturday or a Sunday to the Friday just before, so it's never later.
- *Only tested:* which weekend dates move, if any, printing the rows, and that the rule changes nothing else in the report.

**Faults**
- A handbook counts as faulty if and only if it has an ambiguous rule, an incorrect example, or a listed refusal of leave in either calculation.
- *Only tested:* turning that into the exit code.

### Checked on every run
If Python's entries break one of these rules, there's no report. The ledger is proved to accept just the entries that keep the first four.
- The leave that expires soonest is spent first, expired leave isn't spent, and a deadline takes leave only on its own date.
- No leave is refused while some remains or there's room to advance it.
- Leave is advanced only when none is held, and never beyond the room.
- No more is repaid than is owed, and the leave that expires soonest repays first.
- No day ends with leave both owed and held.
- No expired leave is left in the closing balance.

The program also checks that reducing a fraction doesn't change its value.

The ledger takes Python's word for each grant's size and expiry date, for how much leave was asked for, for the limit on advances and when it starts again, and for what a cap or a carryover limit takes. So those are only tested.

### Only tested
Reading the file, the calendar, the sizes of installments, payroll's rounding, caps, carryover, the installments still to come and the report are only tested. A module's tests are beside it in src/. Handbooks that were written by hand are in src/cases/, by subject, and the scripts in test/ try the largest inputs.

Generated careers have every schedule, rounding mode and form of advance, any leave year and deadline, and leavers. They last up to 830 days, and test that:
- Each day's totals, debt, available leave, losses and refusals match a day-by-day model, and so do the printed totals, shortfalls, advances, refusals and verdicts.
- A conflicting line is reported with the first difference that the model finds, and the rest of the report follows the assumed reading.
- Shuffling a career's events changes nothing in its report, apart from the `--grants` tables.
- A change in hours alters no earlier figure, nor what the earlier days of its pay period earned.
- Taking the printed "Take by" figures leaves nothing to lose, whether on their dates or as early as the last grant on or before each. Under a yearly limit on advances, the larger of each row's two is tested unless one of the career's own absences, after the first row's date, is then overdrawn. Taking any less, beyond their rounding, loses some. A report that ends sooner has the same rows up to its last day.
- Closing the office at weekends changes nothing outside the "Take by" table, and in it only moves weekend dates to their Fridays, or marks them. Taking the rows on the dates given leaves nothing to lose, with the same exception for the larger figures. A row keeps its weekend date only if its Friday is before the career starts, or if moving it alone would lose leave, in that report or in a longer or shorter one. Following a career further changes none of its dates.

Others are run to the 50-year limit, under a high cap or carryover limit, a long lifetime or an award with a distant date. They test that the report names the first loss and ends where it should, and that going further changes no earlier total, refusal or verdict. Figures near a whole number, or near each other, are compared with a model that adds a place at a time, and each rule that names a month is tried with every month, in any mix of capitals.
