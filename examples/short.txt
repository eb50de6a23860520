promise 20 days a year
a day is 8 hours
full time is 40 hours a week
accrue monthly
payroll rounds down to 0.01 hours
carry over at most 5 days

career Ann
  2026-01-01 works 40 hours a week
  2026-08-24 takes 10 days
  2026-12-31 example: earned 20 days
