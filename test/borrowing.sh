#!/bin/sh
# Runs the built program on long careers that borrow leave, and on the largest debt.
set -eu
. "$(dirname "$0")/rules.sh"

# Someone borrows the whole year each January, right up to the last date that a handbook can give.
{
  rules 26 'weekly from 2000-01-07, 52 times a year'
  echo 'advance the rest of the leave year'
  echo 'career Micawber'
  echo '8800-01-01 works 40 hours a week'
  for year in $(seq 8801 9000); do echo "$year-01-10 takes 26 days"; done
  echo '8800-12-31 takes 25 days'
} > borrower
"$PROGRAM" borrower > out
test "$(grep -Ec '^  [0-9]{4}-01-10 ' out)" = 200

days=$(printf '%05000d' 0 | tr 0 7)
{
  rules 20 monthly
  echo "advance up to $days days at a time"
  echo 'career Dives'
  echo '2026-01-01 works 40 hours a week'
  echo "2026-01-01 takes $days days"
  echo "2026-01-01 example: owed $days days"
  echo '2526-12-31 example: available 10020 days'
} > debt
"$PROGRAM" debt > out
test "$(grep -c 'Correct: line' out)" = 2

# Each year's rows use some of the room that its absence needs, and so have to be topped up.
{
  rules 20 'weekly from 2000-01-07, 52 times a year'
  echo 'advance up to 5 days a year'
  echo 'cap the balance at 0 days, losing the newest leave'
  echo 'career Skimpole'
  echo '2000-01-01 works 40 hours a week'
  for year in $(seq 2000 2049); do echo "$year-06-01 takes 5 days"; done
} > crowded
"$PROGRAM" crowded --through 2050-12-31 > out
awk '/ the cap / { sub("~", "", $4); print $1, "takes", $4, "days" }' out >> crowded
code=0
"$PROGRAM" crowded --through 2050-12-31 > out || code=$?
test "$code" = 1
awk '/^  By the rules / { print $6 }' out | grep -qx 0
