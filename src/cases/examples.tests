// The handbook's worked examples, and the places that their figures get.
import server/scenarios { CommandResult }
import ./command { check }

with scenarios

test "an example is a fault only if the rules don't give its figure" {
  (days, exit_code, status, detail) = each(
    ("20", 0, "Correct", "But payroll gives 19.995."),
    ("19.995", 1, "INCORRECT", "That's payroll's figure. The rules give 20."),
    ("21", 1, "INCORRECT", "The rules give 20, and payroll gives 19.995."),
  )
  ended = check(events: "2026-12-31 example: earned {days} days")
  expect ended.exit_code == exit_code
  expect ended.stdout.contains(
    "{status}: line 8, earned {days} days, as of 2026-12-31.\n    {detail}\n"
  )
}

test "an example is quoted with its trailing zeros" {
  (days, status) = each(
    ("1.67", "Correct"),
    ("1.670", "INCORRECT"),
    ("1.70", "INCORRECT"),
    ("2.0", "INCORRECT"),
    ("10", "INCORRECT"),
  )
  ended = check(events: "2026-01-31 example: earned {days} days")
  expect ended.stdout.contains("{status}: line 8, earned {days} days, as of 2026-01-31.\n")
}

test "a figure that's just short of a whole number gets more places" {
  ended = check(
    events: "2026-03-31 example: earned 5 days",
    options: "--through 2026-03-31",
    changed: "payroll rounds half up to 0.0001 hours",
  )
  expected = """
    Ann, 2026-01-01 to 2026-03-31, in days

      Leave year from  By the rules  By payroll  Shortfall  Accumulated
      2026-01-01                  5    ~4.99999   ~0.00001     ~0.00001

      On 2026-03-31    Earned  Taken  Expired  Remaining
      By the rules          5      0        0          5
      By payroll     ~4.99999      0        0   ~4.99999

      No leave is lost by 2026-03-31.

      Correct: line 8, earned 5 days, as of 2026-03-31.
        But payroll gives ~4.99999.

    0 ambiguous rules, 0 incorrect examples, 0 overdrawn careers.
    """
  expect ended == CommandResult { stdout: "{expected}\n" }
}

test "a figure that's exact at its extra places has no mark" {
  changed = """
    accrue twice a month
    payroll rounds half up to 0.00001 hours
    """
  ended = check(
    events: "2026-12-31 example: earned 20 days",
    options: "--through 2026-12-31",
    changed: changed,
  )
  expected = """
    Ann, 2026-01-01 to 2026-12-31, in days

      Leave year from  By the rules  By payroll  Shortfall  Accumulated
      2026-01-01                 20    20.00001   -0.00001     -0.00001

      On 2026-12-31    Earned  Taken  Expired  Remaining
      By the rules         20      0        0         20
      By payroll     20.00001      0        0   20.00001

      No leave is lost by 2026-12-31.

      Correct: line 8, earned 20 days, as of 2026-12-31.
        But payroll gives 20.00001.

    0 ambiguous rules, 0 incorrect examples, 0 overdrawn careers.
    """
  expect ended == CommandResult { stdout: "{expected}\n" }
}
