# Reviews

## 2027-01-08, at 903128f
Two bugs, both on uncommon input. I found none in the calculation itself.

### What I tried
- About 11,000 random careers, with and without the weekend rule, against a separate day-by-day model. They mixed every kind of rule, and crowded their events around weekends, paydays and new years. Totals, examples' figures and first losses matched. Taking a column's "Take by" rows lost nothing.
- For about 2,300 of those, that the weekend rule changes nothing outside the table. For about 5,000 others, that `--through` changes no row. Both held.
- About 1,800 rows that kept a weekend date, each moved alone to its Friday. Eleven lost nothing as far as I followed them, which led to bug 2.
- Odd numbers, dates, names and line breaks, repeated lines, a doubled file, an empty one, the report as input and a full disk.
- 581 plausible careers of up to 40 years, none of which took over 5 s, an 8,000-year career, and a 5,000-digit promise in the year 9000. Nothing panicked.

Each handbook below begins with:

    promise 20 days a year
    a day is 8 hours
    full time is 40 hours a week
    payroll rounds down to 0.01 hours

### Bug 1: a comment before a page break hides the next line
`<FF>` stands for a form feed, U+000C, which is a page break in plain text.

    accrue monthly  # section 7<FF>carry over at most 5 days
    career Ann
    2028-01-01 works 40 hours a week

**Right answer:** Ann starts losing leave on 2029-01-01, and has to take 15 days by 2028-12-31. NOTES.md says that a line ends at any of Unicode's line or paragraph breaks, and the form feed is one of Unicode's mandatory line breaks. A vertical tab in its place gives that answer.

**The program** drops the rule without a warning, says "No leave is lost by 2030-01-01", and exits with 0. A wrong example after such a comment is dropped too, with "0 incorrect examples". Without the comment, the two rules are refused as one bad line.

### Bug 2: a row keeps its Sunday though its Friday is safe

    accrue yearly
    carry over at most 10 days
    advance up to 10 days a year
    the office is closed at weekends
    career Ann
    2027-10-01 works 40 hours a week
    2027-10-09 receives 1 day to use through 2027-10-10
    2027-11-01 takes 10 days

**Right answer:** the second row, ~5.0411 days for the carryover limit, gives Friday 2028-12-29. The ticket asks for the Friday, and README.md and NOTES.md make an exception only if it would lose leave. It wouldn't, since all 10 days of 2028's room are free. I added `2027-10-10 takes 1 day`, `2028-12-29 takes 5.0411 days` and `2029-12-31 takes 20 days`, and with `--through 2030-01-01` nothing was lost or overdrawn. Without the award, the same row does get the Friday.

**The program** gives Sunday 2028-12-31, when the office is shut. NOTES.md's order for putting rows back, nearest first, allows that, but the rule just above it doesn't.

It also happens with no advances. Give `accrue monthly`, `carry over at most 0 days` and the weekend rule, a full-time start on 2028-01-01, and `2028-12-30 receives 1 day to use through 2028-12-31`. The 1-day row keeps Sunday 2028-12-31, though taking it on the Friday, and the 20-day row on its own date, loses nothing.

### For the owner to decide
These follow the ticket, README.md or NOTES.md, but could hurt someone.
1. **A Friday can overdraw a holiday that's already booked.** Give `accrue yearly`, `advance up to 5 days a year` and the weekend rule, a full-time start on 2028-01-03, `2028-03-11 receives 2 days to use through 2028-03-12` and `2028-08-07 takes 5 days`. The report says to take 2 days by Friday 2028-03-10, with no warning. Doing so leaves August 2 days overdrawn. No leave expires, so the row moves, though README.md lists "the Friday would use room that's needed later" among the reasons why one stays. Should it stay here too?
2. **Under "use it or lose it", the ticket's own Sunday remains.** With `accrue monthly`, `carry over at most 0 days` and the weekend rule, someone who works all of 2028 is told to take 20 days by Sunday 2028-12-31, with no mark. Only December's installment can't be taken by the Friday. So NOTES.md's open question isn't just about `accrue yearly`.
3. **A leaver can work and earn nothing.** Under `accrue fortnightly from 2026-01-01, 26 times a year`, working from 2026-12-18 to 2026-12-30 earns 0, since that's the 27th period, though this person had none of the other 26.
4. **"No sample career's totals would change" looks only to the report's end.** It's said of 25 against 30 days after 5 years, for a new starter. With `--through 2028-12-31` it's said of carrying over 5 against 10 days, though the "Take by" row for that date depends on which. Should it name the date?
5. **The weekend rule is slow with weekly Saturday paydays, a cap of 0 days and a yearly limit on advances.** One career from 2027, with an absence in 2036, took 10 s against 0.5 s without the rule. I didn't count that as a bug, since such a handbook is unlikely.

Taking the larger figures under a yearly limit lost as much as 12 days in one random career, with a cap of 0 days. README.md warns of that, and the owner has already chosen to keep it.

## 2027-01-08, second review, at d2c3c93
Two more bugs: one changes a verdict on uncommon input, and the other only spoils a message. The code hasn't changed since the review above, so its bugs stand.

### What I tried
I looked where that review didn't, mostly by comparing one run of the program with another.
- About 1,250 random ambiguous handbooks. I pasted each reading back in and compared every day's totals. The first differences were right, and the rest of the report followed the assumed reading.
- About 1,900 random careers with their rules and lines shuffled, and with another career above them. Their reports were the same, leaving `--grants` aside. I found bug 1 by hand.
- For those careers, the `--grants` and shortfall tables added up to the totals. In about 750, each "Repaid on" agreed with what was owed day by day.
- Taking the larger figure of each row, in about 1,500 of them. One lost leave, within the ticket's exception.
- The program and the handbook reached through links, a pipe as input, an empty environment, a stray `fractions.py` on Python's path, a missing main.foreign, twelve runs at once, UTF-16, and the sample handbook cut at every byte. Nothing panicked.
- 2,000 careers, 20,000 examples, 300 conflicting lines, hours that change every week for 40 years or every day for 10, and 200 careers under five vague rules. The slowest took 11 s.

Each handbook below begins with:

    promise 20 days a year
    a day is 8 hours
    full time is 40 hours a week
    accrue twice a month

### Bug 1: the order of two awards changes the balance and the verdict

    payroll rounds down to 0.01 hours
    cap the balance at 30 days, losing the newest leave
    career Ann
    2027-01-01 works 40 hours a week
    2027-01-01 receives 5 days to use through 2027-03-31
    2027-01-01 receives 28 days
    2027-04-01 example: remaining 28 days

**Right answer:** the same figures whichever `receives` line comes first, since README.md says that a career's lines "can come in any order". Neither it nor NOTES.md says which of one day's awards is the newest, so 25 or 28 could be right, but not both.

**The program** calls the example INCORRECT, gives 25 days, and exits with 1. With the two lines swapped, it calls it correct and exits with 0. Both runs say "0 ambiguous rules". With `2027-04-05 takes 27 days` in place of the example, one order is 2 days overdrawn and the other isn't.

### Bug 2: a reading differs by giving a figure "instead of" the same figure

    payroll rounds to 0.00001 hours
    career Ann
    2027-01-01 works 40 hours a week

**Right answer:** rounding down earns 6.66666 hours instead of 6.66667. The line is there to show how two readings differ.

**The program** says "Ann first differs on 2027-01-15 by payroll: earned ~6.6667 hours instead of ~6.6667." The date is right, and each figure follows README.md's four places, but the sentence contradicts itself.

### For the owner to decide
These follow README.md or NOTES.md, but could hurt someone. Each has `payroll rounds down to 0.01 hours`, and a full-time start on 2027-01-01.
1. **A holiday that runs past a deadline saves all of its leave.** With `carry over at most 5 days` and `2027-12-30 takes 15 days`, nothing is lost at the new year, though only two of those days can fall in 2027. If leave is charged as it's used, 13 days are lost. Only NOTES.md says that it's charged whole on its date. Should README.md tell the officer to split such a holiday, and that "Take by" is the day to finish it?
2. **An example that depends on two vague rules is just called INCORRECT.** Give `cap the balance at 22 days`, `carried leave expires on March 31` and `2028-03-31 example: remaining 5 days`. The report gives 22, and mentions the example under neither rule. It's correct with the second reading of both, so the officer could "mend" a sound example. Should the report say that it tries one reading at a time?
3. **A vague line overrides a later one that settles it.** Put `payroll rounds to 0.01 hours` above the line that rounds down. The ambiguity is reported, but the second line is never named, and half up is assumed. So payroll seems to give 0.01 days a year too much, where the only reading that fits both lines gives 0.02 too little. Should that reading be assumed?
4. **Two expiry rules aren't reported as a conflict.** With `leave lasts 18 months` and `carried leave expires at the end of March 31`, all of 2027's leave ends on 2028-03-31, and none lasts 18 months. The report says "0 ambiguous rules". Should it say when a rule can never apply?
