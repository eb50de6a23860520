#!/bin/sh
# Runs the built program on the longest career, in an office that's closed at weekends. Each year's
# leave is granted on the day that it's due, and only a part-timer's fits in what was carried over.
set -eu
. "$(dirname "$0")/rules.sh"

cat > handbook <<END
$(rules 20 yearly)
carry over at most 10 days
the office is closed at weekends
career Methuselah
1000-01-01 works 40 hours a week
5000-01-01 works 20 hours a week
END
"$PROGRAM" handbook --through 9000-12-31 > out
test "$(grep -c 'the carryover limit' out)" = 8001

# December 31 is a Sunday in both years.
grep -q '^  2028-12-31 (Sunday)    the carryover limit' out
grep -q '^  8028-12-29             the carryover limit' out

awk '/ the carryover limit / { print $1, "takes", $(NF - 1), "days" }' out >> handbook
"$PROGRAM" handbook --through 9000-12-31 > out
grep -qF 'No leave is lost by 9000-12-31.' out
