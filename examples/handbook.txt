# Staff handbook, section 7: paid leave
promise 20 days a year
promise 25 days a year after 5 years
a day is 8 hours
full time is 40 hours a week
accrue twice a month
payroll rounds down to 0.01 hours
cap the balance at 22 days, losing the newest leave
carry over at most 5 days
carried leave expires on March 31

career Ann
  2026-01-01 works 40 hours a week
  2026-08-24 takes 10 days
  2026-12-31 example: earned 20 days
  2027-02-15 takes 2 days
  2027-03-31 example: remaining 5 days

career Bo
  2026-01-01 works 40 hours a week
  2026-07-01 works 20 hours a week
  2026-09-14 receives 2 days to use through 2026-10-31
  2026-10-05 takes 12 hours
  2026-12-31 example: earned 10 days  # The handbook halved the whole year.
