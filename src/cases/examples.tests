// The handbook's worked examples, and the places that their figures get.
import server/scenarios { CommandResult }
import ./command { check }

with scenarios

test "an example is a fault only if the rules don't give its figure" {
  (days, exit_code, status, detail) = each(
    ("20", 0, "Correct", "But payroll gives 19.995."),
    ("19.995", 1, "INCORRECT", "That's payroll's figure. The rules give 20."),
    ("21", 1, "INCORRECT", "The rules give 20, and payroll gives 19.995."),
  )
  ended = check(events: "2026-12-31 example: earned {days} days")
  expect ended.exit_code == exit_code
  expect ended.stdout.contains(
    "{status}: line 8, earned {days} days, as of 2026-12-31.\n    {detail}\n"
  )
}

test "an example is quoted with its trailing zeros" {
  (days, status) = each(
    ("1.67", "Correct"),
    ("1.670", "INCORRECT"),
    ("1.70", "INCORRECT"),
    ("2.0", "INCORRECT"),
    ("10", "INCORRECT"),
  )
  ended = check(events: "2026-01-31 example: earned {days} days")
  expect ended.stdout.contains("{status}: line 8, earned {days} days, as of 2026-01-31.\n")
}

test "a figure that's just short of a whole number gets more places" {
  ended = check(
    events: "2026-03-31 example: earned 5 days",
    options: "--through 2026-03-31",
    changed: "payroll rounds half up to 0.0001 hours",
  )
  expected = """
    Ann, 2026-01-01 to 2026-03-31, in days

      Leave year from  By the rules  By payroll  Shortfall  Accumulated
      2026-01-01                  5    ~4.99999   ~0.00001     ~0.00001

      On 2026-03-31    Earned  Taken  Expired  Remaining
      By the rules          5      0        0          5
      By payroll     ~4.99999      0        0   ~4.99999

      No leave is lost by 2026-03-31.

      Correct: line 8, earned 5 days, as of 2026-03-31.
        But payroll gives ~4.99999.

    0 ambiguous rules, 0 incorrect examples, 0 overdrawn careers.
    """
  expect ended == CommandResult { stdout: "{expected}\n" }
}

test "a figure that's exact at its extra places has no mark" {
  changed = """
    accrue twice a month
    payroll rounds half up to 0.00001 hours
    """
  ended = check(
    events: "2026-12-31 example: earned 20 days",
    options: "--through 2026-12-31",
    changed: changed,
  )
  expected = """
    Ann, 2026-01-01 to 2026-12-31, in days

      Leave year from  By the rules  By payroll  Shortfall  Accumulated
      2026-01-01                 20    20.00001   -0.00001     -0.00001

      On 2026-12-31    Earned  Taken  Expired  Remaining
      By the rules         20      0        0         20
      By payroll     20.00001      0        0   20.00001

      No leave is lost by 2026-12-31.

      Correct: line 8, earned 20 days, as of 2026-12-31.
        But payroll gives 20.00001.

    0 ambiguous rules, 0 incorrect examples, 0 overdrawn careers.
    """
  expect ended == CommandResult { stdout: "{expected}\n" }
}

test "an example is judged in its own unit, in a report that's in hours and has weekly pay" {
  changed = """
    promise 187.5 hours a year
    a day is 7.5 hours
    full time is 37.5 hours a week
    accrue weekly from 2027-04-06, on every payday
    payroll rounds half even to 0.25 hours
    """
  rules = """
    promise 210 hours a year after 2 years
    the leave year starts on April 6
    carry over at most 5 days
    """
  events = """
    2026-08-03 takes 15 days
    2027-01-04 works 22.5 hours a week
    2027-04-05 example: earned 22.6 days since 2026-04-06
    2028-04-05 example: earned 112.5 hours since 2027-04-06
    """
  ended = check(
    rules,
    events,
    "--through 2028-04-06",
    changed: changed,
    starts: "2025-10-06 works 37.5 hours a week",
  )
  expected = """
    Ann, 2025-10-06 to 2028-04-06, in hours

      Leave year from  By the rules  By payroll  Shortfall  Accumulated
      2025-04-06           ~91.1745        88.5    ~2.6745      ~2.6745
      2026-04-06          ~169.7802      166.75    ~3.0302      ~5.7047
      2027-04-06          ~121.4135      125.75   ~-4.3365      ~1.3681

      On 2028-04-06     Earned     Taken    Expired  Remaining
      By the rules   ~382.3681  ~98.7981  ~246.0701       37.5
      By payroll           381        97      246.5       37.5

      Starts losing leave on 2026-04-06.
      Take by     Or lose it to        By the rules  By payroll
      2026-04-05  the carryover limit      ~53.6745          51
      2027-04-05  the carryover limit      ~70.9822       69.75
      2028-04-05  the carryover limit     ~121.4135      125.75

      OVERDRAWN: takes more leave than the balance holds.
      Not covered on  By the rules  By payroll
      2026-08-03          ~13.7019        15.5

      Correct: line 13, earned 22.6 days since 2026-04-06, as of 2027-04-05.
        But payroll gives ~22.2333.
      INCORRECT: line 14, earned 112.5 hours since 2027-04-06, as of 2028-04-05.
        The rules give ~121.4135, and payroll gives 125.75.

    0 ambiguous rules, 1 incorrect example, 1 overdrawn career.
    """
  expect ended == CommandResult { exit_code: 1, stdout: "{expected}\n" }
}
