// Vague and conflicting rules.
import server/scenarios { CommandResult }
import /src/helpers { basic_rules }
import ./command { check, run_leave }

with scenarios

test "a vague deadline is reported with what turns on it" {
  ended = check("carried leave expires on March 31", "2027-03-31 example: expired 20 days")
  expected = """
    AMBIGUOUS: line 6. Write just one of these.
      carried leave expires at the end of March 31
        This report assumes this reading.
      carried leave expires at the start of March 31
        Ann first differs on 2027-03-31: expired 160 hours instead of 0.
        The example on line 9 would be correct.
    """
  expect ended.stdout.starts_with("{expected}\n\n")
  expect ended.stdout.ends_with("1 ambiguous rule, 1 incorrect example, 0 overdrawn careers.\n")
}

test "a vague rule is a fault even if no career shows a difference" {
  ended = run_leave("-", "{basic_rules}\ncap the balance at 30 days")
  expect ended.exit_code == 1 and ended.stdout.contains("No sample career's totals would change.")
}

test "a limit on advances that doesn't say what it counts is ambiguous" {
  events = """
    2026-01-12 takes 3 days
    2026-03-02 takes 5 days
    2026-03-02 example: owed 4.67 days
    """
  ended = check("advance up to 5 days", events, "--through 2026-12-31")
  expected = """
    AMBIGUOUS: line 6. Write just one of these.
      advance up to 5 days at a time
        This report assumes this reading.
      advance up to 5 days a year
        Ann first differs on 2026-03-02: taken ~42.6667 hours instead of 64.
        The example on line 11 would be incorrect.

    Ann, 2026-01-01 to 2026-12-31, in days

      Leave year from  By the rules  By payroll  Shortfall  Accumulated
      2026-01-01                 20      19.995      0.005        0.005

      On 2026-12-31  Earned  Taken  Expired  Remaining
      By the rules       20      8        0         12
      By payroll     19.995      8        0     11.995

      No leave is lost by 2026-12-31.

      Advanced on  By the rules   Repaid on  By payroll   Repaid on
      2026-01-12              3  2026-02-28           3  2026-02-28
      2026-03-02        ~4.6667  2026-05-31      4.6675  2026-05-31

      Correct: line 11, owed 4.67 days, as of 2026-03-02.

    1 ambiguous rule, 0 incorrect examples, 0 overdrawn careers.
    """
  expect ended == CommandResult { exit_code: 1, stdout: "{expected}\n" }
}

test "conflicting lines are a fault, and both are named" {
  ended = check("payroll rounds up to 0.01 hours")
  expect ended.exit_code == 1 and ended.stdout.starts_with("AMBIGUOUS: line 5.")
  expect ended.stdout.contains("payroll rounds up to 0.01 hours  # from line 6\n")
  expect ended.stdout.contains("2026-01-31 by payroll: earned 13.34 hours instead of 13.33.")
}

test "lines that agree aren't a fault" {
  expect check("carry over at most 5 days\ncarry over at most 40 hours")
    == check("carry over at most 5 days")
}

test "every reading of every ambiguous rule is listed" {
  rules = "payroll rounds to 0.01 hours\ncap the balance at 30 days\naccrue yearly"
  lines = check(rules).stdout.cut_text("\n\nAnn, ").0.lines().map(line => "{line}")
  expect lines.filter(line => not line.is_empty() and not line.starts_with("    ")) == [
    "AMBIGUOUS: line 5. Write just one of these.",
    "  payroll rounds down to 0.01 hours",
    "  payroll rounds half up to 0.01 hours  # from line 6",
    "  payroll rounds half even to 0.01 hours  # from line 6",
    "  payroll rounds up to 0.01 hours  # from line 6",
    "AMBIGUOUS: line 7. Write just one of these.",
    "  cap the balance at 30 days, losing the newest leave",
    "  cap the balance at 30 days, losing the leave that expires soonest",
    "AMBIGUOUS: line 4. Write just one of these.",
    "  accrue monthly",
    "  accrue yearly  # from line 8",
  ]
}

test "a fully worded line is assumed ahead of a vague one above it" {
  changed = """
    accrue twice a month
    payroll rounds to 0.01 hours
    """
  ended = check(
    "payroll rounds down to 0.01 hours",
    options: "--through 2027-12-31",
    changed: changed,
    starts: "2027-01-01 works 40 hours a week",
  )
  expected = """
    AMBIGUOUS: line 6. Write just one of these.
      payroll rounds down to 0.01 hours
        This report assumes this reading.
      payroll rounds half up to 0.01 hours  # from line 5
        Ann first differs on 2027-01-15 by payroll: earned 6.67 hours instead of 6.66.
      payroll rounds half even to 0.01 hours  # from line 5
        Ann first differs on 2027-01-15 by payroll: earned 6.67 hours instead of 6.66.
      payroll rounds up to 0.01 hours  # from line 5
        Ann first differs on 2027-01-15 by payroll: earned 6.67 hours instead of 6.66.

    Ann, 2027-01-01 to 2027-12-31, in days

      Leave year from  By the rules  By payroll  Shortfall  Accumulated
      2027-01-01                 20       19.98       0.02         0.02

      On 2027-12-31  Earned  Taken  Expired  Remaining
      By the rules       20      0        0         20
      By payroll      19.98      0        0      19.98

      No leave is lost by 2027-12-31.

    1 ambiguous rule, 0 incorrect examples, 0 overdrawn careers.
    """
  expect ended == CommandResult { exit_code: 1, stdout: "{expected}\n" }
}

test "an example is judged by the fully worded line" {
  rules = """
    carried leave expires on March 31
    carried leave expires at the start of March 31
    """
  ended = check(
    rules,
    "2028-03-31 example: remaining 5 days",
    "--through 2028-03-31",
    starts: "2027-01-01 works 40 hours a week",
  )
  expected = """
    AMBIGUOUS: line 7. Write just one of these.
      carried leave expires at the start of March 31
        This report assumes this reading.
      carried leave expires at the end of March 31  # from line 6
        Ann first differs on 2028-03-31: expired 0 hours instead of 160.
        The example on line 10 would be incorrect.

    Ann, 2027-01-01 to 2028-03-31, in days

      Leave year from  By the rules  By payroll  Shortfall  Accumulated
      2027-01-01                 20      19.995      0.005        0.005
      2028-01-01                  5     ~4.9988    ~0.0013      ~0.0063

      On 2028-03-31    Earned  Taken  Expired  Remaining
      By the rules         25      0       20          5
      By payroll     ~24.9938      0   19.995    ~4.9988

      Starts losing leave on 2028-03-31.
      Take by     Or lose it to    By the rules  By payroll
      2028-03-30  its expiry date            20      19.995

      Correct: line 10, remaining 5 days, as of 2028-03-31.
        But payroll gives ~4.9988.

    1 ambiguous rule, 0 incorrect examples, 0 overdrawn careers.
    """
  expect ended == CommandResult { exit_code: 1, stdout: "{expected}\n" }
}

test "a reading gives its month a capital" {
  ended = check("carried leave expires on March 31")
  expected = """
    AMBIGUOUS: line 6. Write just one of these.
      carried leave expires at the end of March 31
        This report assumes this reading.
      carried leave expires at the start of March 31
        Ann first differs on 2027-03-31: expired 160 hours instead of 0.

    Ann, 2026-01-01 to 2028-01-01, in days

      Leave year from  By the rules  By payroll  Shortfall  Accumulated
      2026-01-01                 20      19.995      0.005        0.005
      2027-01-01                 20      19.995      0.005         0.01

      On 2028-01-01  Earned  Taken  Expired  Remaining
      By the rules       40      0       20         20
      By payroll      39.99      0   19.995     19.995

      Starts losing leave on 2027-04-01.
      Take by     Or lose it to    By the rules  By payroll
      2027-03-31  its expiry date            20      19.995

    1 ambiguous rule, 0 incorrect examples, 0 overdrawn careers.
    """
  expect ended == CommandResult { exit_code: 1, stdout: "{expected}\n" }
}

test "a reading's two figures get the places that tell them apart" {
  changed = """
    accrue twice a month
    payroll rounds to 0.00001 hours
    """
  ended = check(
    options: "--through 2027-12-31",
    changed: changed,
    starts: "2027-01-01 works 40 hours a week",
  )
  expected = """
    AMBIGUOUS: line 5. Write just one of these.
      payroll rounds half up to 0.00001 hours
        This report assumes this reading.
      payroll rounds half even to 0.00001 hours
        No sample career's totals would change.
      payroll rounds down to 0.00001 hours
        Ann first differs on 2027-01-15 by payroll: earned 6.66666 hours instead of 6.66667.
      payroll rounds up to 0.00001 hours
        No sample career's totals would change.

    Ann, 2027-01-01 to 2027-12-31, in days

      Leave year from  By the rules  By payroll  Shortfall  Accumulated
      2027-01-01                 20    20.00001   -0.00001     -0.00001

      On 2027-12-31    Earned  Taken  Expired  Remaining
      By the rules         20      0        0         20
      By payroll     20.00001      0        0   20.00001

      No leave is lost by 2027-12-31.

    1 ambiguous rule, 0 incorrect examples, 0 overdrawn careers.
    """
  expect ended == CommandResult { exit_code: 1, stdout: "{expected}\n" }
}

test "a limit and a deadline that are each worded in two ways give one report" {
  rules = """
    carry over at most 5 days
    carry over at most 40 hours
    carried leave expires at the end of March 31
    carried leave expires at the start of April 1
    """
  ended = check(
    rules,
    "2028-04-01 example: expired 5 days since 2028-01-02",
    "--through 2028-04-01",
    changed: "payroll rounds up to 0.5 days",
    starts: "2027-01-01 works 40 hours a week",
  )
  expected = """
    Ann, 2027-01-01 to 2028-04-01, in days

      Leave year from  By the rules  By payroll  Shortfall  Accumulated
      2027-01-01                 20          24         -4           -4
      2028-01-01                  5           6         -1           -5

      On 2028-04-01  Earned  Taken  Expired  Remaining
      By the rules       25      0       20          5
      By payroll         30      0       24          6

      Starts losing leave on 2028-01-01.
      Take by     Or lose it to        By the rules  By payroll
      2027-12-31  the carryover limit            15          19
      2028-03-31  its expiry date                 5           5

      Correct: line 12, expired 5 days since 2028-01-02, as of 2028-04-01.

    0 ambiguous rules, 0 incorrect examples, 0 overdrawn careers.
    """
  expect ended == CommandResult { stdout: "{expected}\n" }
}

test "two limits conflict if they differ under another line's length of day" {
  rules = """
    a day is 7.5 hours
    carry over at most 5 days
    carry over at most 40 hours
    """
  ended = check(
    rules,
    "2027-12-31 example: earned 160 hours",
    "--through 2028-01-01",
    starts: "2027-01-01 works 40 hours a week",
  )
  expected = """
    AMBIGUOUS: line 2. Write just one of these.
      a day is 8 hours
        This report assumes this reading.
      a day is 7.5 hours  # from line 6
        Ann first differs on 2027-01-31: earned 12.5 hours instead of ~13.3333.
        The example on line 11 would be incorrect.

    AMBIGUOUS: line 7. Write just one of these.
      carry over at most 5 days
        This report assumes this reading.
      carry over at most 40 hours  # from line 8
        No sample career's totals would change.

    Ann, 2027-01-01 to 2028-01-01, in days

      Leave year from  By the rules  By payroll  Shortfall  Accumulated
      2027-01-01                 20      19.995      0.005        0.005

      On 2028-01-01  Earned  Taken  Expired  Remaining
      By the rules       20      0       15          5
      By payroll     19.995      0   14.995          5

      Starts losing leave on 2028-01-01.
      Take by     Or lose it to        By the rules  By payroll
      2027-12-31  the carryover limit            15      14.995

      Correct: line 11, earned 160 hours, as of 2027-12-31.
        But payroll gives 159.96.

    2 ambiguous rules, 0 incorrect examples, 0 overdrawn careers.
    """
  expect ended == CommandResult { exit_code: 1, stdout: "{expected}\n" }
}
