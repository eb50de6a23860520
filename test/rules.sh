# Shared by the scripts in this folder. It isn't a test itself, so it has no #! line.

# Prints the five required rules, with a promise of $1 days a year that accrues as $2 says.
rules() {
  echo "promise $1 days a year"
  echo 'a day is 8 hours'
  echo 'full time is 40 hours a week'
  echo 'payroll rounds down to 0.01 hours'
  echo "accrue $2"
}
