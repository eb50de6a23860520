#!/bin/sh
# Runs the built program on the longest career, on many busy ones, on the longest numbers and on
# the latest dates.
set -eu
. "$(dirname "$0")/rules.sh"

{
  rules 20 monthly
  echo 'leave lasts 9999 months'
  echo 'career Methuselah'
  echo '1000-01-01 works 40 hours a week'
  echo '9000-12-31 example: earned 160020 days'
} > longest
"$PROGRAM" longest > out
grep -qF 'But payroll gives 159979.995.' out

{
  rules 20 'weekly from 2000-01-07, 52 times a year'
  echo 'carry over at most 5 days'
  for person in $(seq 20); do
    echo "career Person $person"
    for year in $(seq 2000 2044); do
      echo "$year-01-01 works $((20 + (year + person) % 21)) hours a week"
      for month in 03 06 09 12; do echo "$year-$month-10 takes 1.5 days"; done
    done
  done
} > busy
"$PROGRAM" busy > out
test "$(grep -c 'Starts losing leave' out)" = 20

days=$(printf '%05000d' 0 | tr 0 7)
{
  rules "$days" monthly
  echo 'career Croesus'
  echo '2026-01-01 works 40 hours a week'
  echo "2026-12-31 example: earned $days days"
} > digits
"$PROGRAM" digits > out
grep -qF 'Correct: line 8' out

{
  rules 20 monthly | sed "s/0\.01 hours/0.$(printf '%04999d' 1) hours/"
  echo 'career Zeno'
  echo '2026-01-01 works 40 hours a week'
} > sliver
"$PROGRAM" sliver --grants --through 2076-01-01 > out
grep -qF " 19.$(printf '%05000d' 5 | tr 0 9)  ~0.$(printf '%04999d' 1) " out

sed 's/rounds down/rounds/' sliver > vague
code=0
"$PROGRAM" vague > out || code=$?
test "$code" = 1
threes=$(printf '%04998d' 0 | tr 0 3)
grep -qF "earned 13.${threes}4 hours instead of 13.${threes}3." out

# The search for a first loss goes past the last date that a handbook can give.
{
  rules 20 'weekly from 2000-01-07, on every payday'
  echo 'leave lasts 9999 months'
  echo 'cap the balance at 1000 days, losing the newest leave'
  echo 'career Found'
  echo '9000-12-31 works 40 hours a week'
  echo 'career Not found'
  echo '9000-12-31 works 20 hours a week'
} > latest
"$PROGRAM" latest > out
grep -qF 'Found, 9000-12-31 to 9051-01-01' out
grep -qF 'No leave is lost by 9002-01-01.' out
