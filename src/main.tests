// These tests run the real main on a simulated machine.
import server/scenarios { CommandResult }
import ./cases/command { check, run_leave }
import ./helpers { basic_rules }

with scenarios

test "a report gives the shortfalls, the totals and the last dates" {
  rules = "carry over at most 5 days\ncarried leave expires at the end of March 31"
  ended = check(rules, "2026-10-05 takes 12 days")
  expected = """
    Ann, 2026-01-01 to 2028-01-01, in days

      Leave year from  By the rules  By payroll  Shortfall  Accumulated
      2026-01-01                 20      19.995      0.005        0.005
      2027-01-01                 20      19.995      0.005         0.01

      On 2028-01-01  Earned  Taken  Expired  Remaining
      By the rules       40     12       23          5
      By payroll      39.99     12    22.99          5

      Starts losing leave on 2027-01-01.
      Take by     Or lose it to        By the rules  By payroll
      2026-12-31  the carryover limit             3       2.995
      2027-03-31  its expiry date                 5           5
      2027-12-31  the carryover limit            15      14.995

    0 ambiguous rules, 0 incorrect examples, 0 overdrawn careers.
    """
  expect ended == CommandResult { stdout: "{expected}\n" }
}

test "each career is reported as it would be alone" {
  (rules, bo) = ("carry over at most 5 days", "career Bo\n2027-03-01 works 30 hours a week")
  (both, first) = (check(rules, bo).stdout, check(rules).stdout)
  second = run_leave("-", "{basic_rules}\n{rules}\n{bo}").stdout
  expect second.contains("Starts losing leave on 2028-01-01.")
  expect both == "{first.cut_text("0 ambiguous rules").0}{second}"
}

test "a vague deadline is reported with what turns on it" {
  ended = check("carried leave expires on March 31", "2027-03-31 example: expired 20 days")
  expected = """
    AMBIGUOUS: line 6. Write just one of these.
      carried leave expires at the end of March 31
        This report assumes this reading.
      carried leave expires at the start of March 31
        Ann first differs on 2027-03-31: expired 160 hours instead of 0.
        The example on line 9 would be correct.
    """
  expect ended.stdout.starts_with("{expected}\n\n")
  expect ended.stdout.ends_with("1 ambiguous rule, 1 incorrect example, 0 overdrawn careers.\n")
}

test "a reading gives its month a capital" {
  ended = check("carried leave expires on March 31")
  expected = """
    AMBIGUOUS: line 6. Write just one of these.
      carried leave expires at the end of March 31
        This report assumes this reading.
      carried leave expires at the start of March 31
        Ann first differs on 2027-03-31: expired 160 hours instead of 0.

    Ann, 2026-01-01 to 2028-01-01, in days

      Leave year from  By the rules  By payroll  Shortfall  Accumulated
      2026-01-01                 20      19.995      0.005        0.005
      2027-01-01                 20      19.995      0.005         0.01

      On 2028-01-01  Earned  Taken  Expired  Remaining
      By the rules       40      0       20         20
      By payroll      39.99      0   19.995     19.995

      Starts losing leave on 2027-04-01.
      Take by     Or lose it to    By the rules  By payroll
      2027-03-31  its expiry date            20      19.995

    1 ambiguous rule, 0 incorrect examples, 0 overdrawn careers.
    """
  expect ended == CommandResult { exit_code: 1, stdout: "{expected}\n" }
}

test "conflicting lines are a fault, and both are named" {
  ended = check("payroll rounds up to 0.01 hours")
  expect ended.exit_code == 1 and ended.stdout.starts_with("AMBIGUOUS: line 5.")
  expect ended.stdout.contains("payroll rounds up to 0.01 hours  # from line 6\n")
  expect ended.stdout.contains("2026-01-31 by payroll: earned 13.34 hours instead of 13.33.")
}

test "lines that agree aren't a fault" {
  expect check("carry over at most 5 days\ncarry over at most 40 hours")
    == check("carry over at most 5 days")
}

test "every reading of every ambiguous rule is listed" {
  rules = "payroll rounds to 0.01 hours\ncap the balance at 30 days\naccrue yearly"
  lines = check(rules).stdout.cut_text("\n\nAnn, ").0.lines().map(line => "{line}")
  expect lines.filter(line => not line.is_empty() and not line.starts_with("    ")) == [
    "AMBIGUOUS: line 5. Write just one of these.",
    "  payroll rounds down to 0.01 hours",
    "  payroll rounds half up to 0.01 hours  # from line 6",
    "  payroll rounds half even to 0.01 hours  # from line 6",
    "  payroll rounds up to 0.01 hours  # from line 6",
    "AMBIGUOUS: line 7. Write just one of these.",
    "  cap the balance at 30 days, losing the newest leave",
    "  cap the balance at 30 days, losing the leave that expires soonest",
    "AMBIGUOUS: line 4. Write just one of these.",
    "  accrue monthly",
    "  accrue yearly  # from line 8",
  ]
}

test "a vague rule is a fault even if no career shows a difference" {
  ended = run_leave("-", "{basic_rules}\ncap the balance at 30 days")
  expect ended.exit_code == 1 and ended.stdout.contains("No sample career's totals would change.")
}

test "a comment doesn't hide the line after a pasted line break" {
  ended = check(
    "# Section 7\rcarry over at most 5 days",
    "2026-08-03 takes 1 day  # In summer\u{2028}2026-12-31 example: earned 99 days",
  )
  expect ended.stdout.contains("Starts losing leave on 2027-01-01.")
  expect ended.exit_code == 1 and ended.stdout.contains("INCORRECT: line 11,")
}

test "input that can't be used ends with 2" {
  expect check("leave lasts forever") == CommandResult {
    exit_code: 2,
    stderr: "leave: line 6: expected a rule such as 'leave lasts 18 months'\n",
  }

  expect run_leave("-") == CommandResult {
    exit_code: 2,
    stderr: "leave: the handbook needs a rule such as 'promise 20 days a year'\n",
  }

  expect run_leave("x")
    == CommandResult { exit_code: 2, stderr: "leave: x: no such file or folder\n" }
  expect run_leave("-", [0xff]).stderr.contains("UTF-8")
}

test "a leaver who owes leave only by payroll has a line and a last row for it" {
  ended = check(
    "advance up to 5 days at a time",
    "2026-03-31 takes 5 days\n2026-03-31 leaves",
    "--grants",
  )
  advances = """
    Advanced on  By the rules  Repaid on  By payroll  Repaid on
      2026-03-31              0          -     ~0.0013     unpaid
      Leaves owing 0 by the rules and ~0.0013 by payroll.
    """
  expect ended.exit_code == 0 and ended.stdout.contains("\n\n  {advances}\n\n")
  expect ended.stdout.count("  owed  ") == 1
  expect ended.stdout.contains(
    "  owed        none            0  ~0.0013        0   ~-0.0013\n\n0 ambiguous"
  )
}

test "a leaver who borrowed the rest of the year is left owing it" {
  events = """
    2026-02-02 takes 15 days
    2026-04-15 leaves
    """
  ended = check("advance the rest of the leave year", events, "--grants")
  expected = """
    Ann, 2026-01-01 to 2026-04-15, in days

      Leave year from  By the rules  By payroll  Shortfall  Accumulated
      2026-01-01            ~5.8333     ~5.8313    ~0.0021      ~0.0021

      On 2026-04-15   Earned  Taken  Expired  Remaining
      By the rules   ~5.8333     15        0   ~-9.1667
      By payroll     ~5.8313     15        0   ~-9.1688

      No leave is lost by 2026-04-15.

      Advanced on  By the rules  Repaid on  By payroll  Repaid on
      2026-02-02       ~13.3333     unpaid    ~13.3338     unpaid
      Leaves owing ~9.1667 by the rules and ~9.1688 by payroll.

      Each grant, by the rules:
      Granted     Last day   Earned    Taken  Expired  Remaining
      2026-01-31  none      ~1.6667  ~1.6667        0          0
      2026-02-28  none      ~1.6667  ~1.6667        0          0
      2026-03-31  none      ~1.6667  ~1.6667        0          0
      2026-04-15  none      ~0.8333  ~0.8333        0          0
      owed        none            0  ~9.1667        0   ~-9.1667

      Each grant, by payroll:
      Granted     Last day   Earned    Taken  Expired  Remaining
      2026-01-31  none      ~1.6663  ~1.6663        0          0
      2026-02-28  none      ~1.6663  ~1.6663        0          0
      2026-03-31  none      ~1.6663  ~1.6663        0          0
      2026-04-15  none       0.8325   0.8325        0          0
      owed        none            0  ~9.1688        0   ~-9.1688

    0 ambiguous rules, 0 incorrect examples, 0 overdrawn careers.
    """
  expect ended == CommandResult { stdout: "{expected}\n" }
}

test "a year's leave can be available from its first day" {
  rules = """
    advance the rest of the leave year
    carry over at most 5 days
    """
  events = """
    2026-01-01 example: available 20 days
    2026-08-24 takes 10 days
    2026-08-24 example: owed 10 days
    2026-08-24 example: available 10 days
    2026-12-31 example: remaining 10 days
    """
  ended = check(rules, events, changed: "accrue yearly")
  expected = """
    Ann, 2026-01-01 to 2028-01-01, in days

      Leave year from  By the rules  By payroll  Shortfall  Accumulated
      2026-01-01                 20          20          0            0
      2027-01-01                 20          20          0            0

      On 2028-01-01  Earned  Taken  Expired  Remaining
      By the rules       40     10       25          5
      By payroll         40     10       25          5

      Starts losing leave on 2027-01-01.
      Take by     Or lose it to        By the rules  By payroll
      2026-12-31  the carryover limit             5           5
      2027-12-31  the carryover limit            20          20

      Advanced on  By the rules   Repaid on  By payroll   Repaid on
      2026-08-24             10  2026-12-31          10  2026-12-31

      Correct: line 10, available 20 days, as of 2026-01-01.
      Correct: line 12, owed 10 days, as of 2026-08-24.
      Correct: line 13, available 10 days, as of 2026-08-24.
      Correct: line 14, remaining 10 days, as of 2026-12-31.

    0 ambiguous rules, 0 incorrect examples, 0 overdrawn careers.
    """
  expect ended == CommandResult { stdout: "{expected}\n" }
}

test "only what's beyond the room is overdrawn" {
  events = """
    2026-02-16 takes 5 days
    2026-03-09 takes 4 days
    2026-03-09 example: remaining 0 days
    career Bo
    2026-01-01 works 40 hours a week
    2026-03-31 takes 5 days
    2026-03-31 example: owed 0 days
    """
  ended = check("advance up to 5 days at a time", events, "--through 2026-12-31")
  expected = """
    Ann, 2026-01-01 to 2026-12-31, in days

      Leave year from  By the rules  By payroll  Shortfall  Accumulated
      2026-01-01                 20      19.995      0.005        0.005

      On 2026-12-31  Earned    Taken  Expired  Remaining
      By the rules       20  ~8.3333        0   ~11.6667
      By payroll     19.995   8.3325        0    11.6625

      No leave is lost by 2026-12-31.

      Advanced on  By the rules   Repaid on  By payroll   Repaid on
      2026-02-16        ~3.3333  2026-03-31     ~3.3338  2026-04-30
      2026-03-09        ~3.3333  2026-05-31      3.3325  2026-06-30

      OVERDRAWN: takes more leave than the balance holds.
      Not covered on  By the rules  By payroll
      2026-03-09           ~0.6667      0.6675

      INCORRECT: line 11, remaining 0 days, as of 2026-03-09.
        The rules give -5, and payroll gives -5.

    Bo, 2026-01-01 to 2026-12-31, in days

      Leave year from  By the rules  By payroll  Shortfall  Accumulated
      2026-01-01                 20      19.995      0.005        0.005

      On 2026-12-31  Earned  Taken  Expired  Remaining
      By the rules       20      5        0         15
      By payroll     19.995      5        0     14.995

      No leave is lost by 2026-12-31.

      Advanced on  By the rules  Repaid on  By payroll   Repaid on
      2026-03-31              0          -     ~0.0013  2026-04-30

      Correct: line 15, owed 0 days, as of 2026-03-31.
        But payroll gives ~0.0013.

    0 ambiguous rules, 1 incorrect example, 1 overdrawn career.
    """
  expect ended == CommandResult { exit_code: 1, stdout: "{expected}\n" }
}

test "an advance stands when the room shrinks, and is owed into the next year" {
  rules = """
    advance the rest of the leave year
    carry over at most 0 days
    """
  events = """
    2026-03-02 takes 18 days
    2026-07-01 works 20 hours a week
    2026-06-30 example: available 2 days
    2026-07-01 example: available 0 days
    2026-09-07 takes 1 day
    2027-01-01 example: owed 3 days
    2027-01-01 example: available 7 days
    """
  ended = check(rules, events)
  expected = """
    Ann, 2026-01-01 to 2029-01-01, in days

      Leave year from  By the rules  By payroll  Shortfall  Accumulated
      2026-01-01                 15     14.9925     0.0075       0.0075
      2027-01-01                 10        9.99       0.01       0.0175
      2028-01-01                 10        9.99       0.01       0.0275

      On 2029-01-01   Earned  Taken  Expired  Remaining
      By the rules        35     18       17          0
      By payroll     34.9725     18  16.9725          0

      Starts losing leave on 2028-01-01.
      Take by     Or lose it to        By the rules  By payroll
      2027-12-31  the carryover limit             7      6.9825
      2028-12-31  the carryover limit            10        9.99

      Advanced on  By the rules   Repaid on  By payroll   Repaid on
      2026-03-02       ~14.6667  2027-04-30     14.6675  2027-04-30

      OVERDRAWN: takes more leave than the balance holds.
      Not covered on  By the rules  By payroll
      2026-09-07                 1           1

      Correct: line 12, available 2 days, as of 2026-06-30.
        But payroll gives 1.995.
      Correct: line 13, available 0 days, as of 2026-07-01.
      Correct: line 15, owed 3 days, as of 2027-01-01.
        But payroll gives 3.0075.
      Correct: line 16, available 7 days, as of 2027-01-01.
        But payroll gives 6.9825.

    0 ambiguous rules, 0 incorrect examples, 1 overdrawn career.
    """
  expect ended == CommandResult { exit_code: 1, stdout: "{expected}\n" }
}

test "a service step is foreseen, and a leaver's last day has no room" {
  rules = """
    promise 26 days a year after 1 year
    advance the rest of the leave year
    """
  events = """
    2026-01-02 takes 40 days
    2026-01-01 example: available 33.2 days
    career Bo
    2026-12-01 works 20 hours a week
    2026-12-21 takes 2 days
    2026-12-21 leaves
    """
  ended = check(
    rules,
    events,
    "--through 2026-12-31",
    changed: "accrue fortnightly from 2026-01-01, 26 times a year",
    starts: "2025-07-01 works 40 hours a week",
  )
  expected = """
    Ann, 2025-07-01 to 2026-12-31, in days

      Leave year from  By the rules  By payroll  Shortfall  Accumulated
      2025-01-01            ~9.3956     ~9.3888    ~0.0069      ~0.0069
      2026-01-01           ~22.8022      22.795    ~0.0072      ~0.0141

      On 2026-12-31    Earned     Taken  Expired  Remaining
      By the rules   ~32.1978  ~32.1978        0          0
      By payroll     ~32.1838  ~32.1838        0          0

      No leave is lost by 2026-12-31.

      Advanced on  By the rules   Repaid on  By payroll   Repaid on
      2026-01-02        ~22.033  2026-12-17    ~22.0263  2026-12-17

      OVERDRAWN: takes more leave than the balance holds.
      Not covered on  By the rules  By payroll
      2026-01-02           ~7.8022     ~7.8163

      INCORRECT: line 11, available 33.2 days, as of 2026-01-01.
        The rules give ~32.1978, and payroll gives ~32.1838.

    Bo, 2026-12-01 to 2026-12-21, in days

      Leave year from  By the rules  By payroll  Shortfall  Accumulated
      2026-01-01             ~0.467       0.465     ~0.002       ~0.002

      On 2026-12-21  Earned   Taken  Expired  Remaining
      By the rules   ~0.467  ~0.467        0          0
      By payroll      0.465   0.465        0          0

      No leave is lost by 2026-12-21.

      OVERDRAWN: takes more leave than the balance holds.
      Not covered on  By the rules  By payroll
      2026-12-21            ~1.533       1.535

    0 ambiguous rules, 1 incorrect example, 2 overdrawn careers.
    """
  expect ended == CommandResult { exit_code: 1, stdout: "{expected}\n" }
}

test "available leave isn't counted since a date" {
  example = "2026-06-30 example: available 20 days since 2026-01-01"
  expect check("advance the rest of the leave year", example) == CommandResult {
    exit_code: 2,
    stderr: "leave: line 9: available leave isn't counted since a date\n",
  }
}

test "a yearly limit counts what was repaid, and starts again with the leave year" {
  rules = """
    advance up to 40 hours a year
    cap the balance at 2 days, losing the newest leave
    leave lasts 12 months
    """
  events = """
    2026-10-05 takes 3 days
    2026-10-31 receives 2 days to use through 2026-11-15
    2026-12-14 takes 5 days
    2027-01-04 takes 2 days
    """
  ended = check(
    rules,
    events,
    "--through 2027-03-31 --grants",
    starts: "2026-10-01 works 40 hours a week",
  )
  expected = """
    Ann, 2026-10-01 to 2027-03-31, in days

      Leave year from  By the rules  By payroll  Shortfall  Accumulated
      2026-01-01                  7     ~6.9988    ~0.0013      ~0.0013
      2027-01-01                  5     ~4.9988    ~0.0013       0.0025

      On 2027-03-31   Earned  Taken  Expired  Remaining
      By the rules        12      9        1          2
      By payroll     11.9975      9   0.9975          2

      Starts losing leave on 2026-11-30.
      Take by     Or lose it to  By the rules  By payroll
      2026-11-30  the cap             ~0.3334      0.3325
      2027-03-31  the cap             ~0.6667       0.665

      Advanced on  By the rules   Repaid on  By payroll   Repaid on
      2026-10-05              3  2026-10-31           3  2026-10-31
      2026-12-14              2  2027-01-31           2  2027-01-31
      2027-01-04              2  2027-02-28           2  2027-02-28

      OVERDRAWN: takes more leave than the balance holds.
      Not covered on  By the rules  By payroll
      2026-12-14                 1           1

      Each grant, by the rules:
      Granted     Last day     Earned    Taken  Expired  Remaining
      2026-10-31  2027-10-31  ~1.6667  ~1.6667        0          0
      2026-10-31  2026-11-15        2        2        0          0
      2026-11-30  2027-11-30  ~1.6667  ~1.3333  ~0.3333          0
      2026-12-31  2027-12-31  ~1.6667  ~1.6667        0          0
      2027-01-31  2028-01-31  ~1.6667  ~1.6667        0          0
      2027-02-28  2028-02-28  ~1.6667  ~0.6667        0          1
      2027-03-31  2028-03-31  ~1.6667        0  ~0.6667          1

      Each grant, by payroll:
      Granted     Last day     Earned    Taken  Expired  Remaining
      2026-10-31  2027-10-31  ~1.6663  ~1.6663        0          0
      2026-10-31  2026-11-15        2        2        0          0
      2026-11-30  2027-11-30  ~1.6663  ~1.3338   0.3325          0
      2026-12-31  2027-12-31  ~1.6663  ~1.6663        0          0
      2027-01-31  2028-01-31  ~1.6663  ~1.6663        0          0
      2027-02-28  2028-02-28  ~1.6663   0.6675        0    ~0.9988
      2027-03-31  2028-03-31  ~1.6663        0    0.665    ~1.0013

    0 ambiguous rules, 0 incorrect examples, 1 overdrawn career.
    """
  expect ended == CommandResult { exit_code: 1, stdout: "{expected}\n" }
}

test "a limit on advances that doesn't say what it counts is ambiguous" {
  events = """
    2026-01-12 takes 3 days
    2026-03-02 takes 5 days
    2026-03-02 example: owed 4.67 days
    """
  ended = check("advance up to 5 days", events, "--through 2026-12-31")
  expected = """
    AMBIGUOUS: line 6. Write just one of these.
      advance up to 5 days at a time
        This report assumes this reading.
      advance up to 5 days a year
        Ann first differs on 2026-03-02: taken ~42.6667 hours instead of 64.
        The example on line 11 would be incorrect.

    Ann, 2026-01-01 to 2026-12-31, in days

      Leave year from  By the rules  By payroll  Shortfall  Accumulated
      2026-01-01                 20      19.995      0.005        0.005

      On 2026-12-31  Earned  Taken  Expired  Remaining
      By the rules       20      8        0         12
      By payroll     19.995      8        0     11.995

      No leave is lost by 2026-12-31.

      Advanced on  By the rules   Repaid on  By payroll   Repaid on
      2026-01-12              3  2026-02-28           3  2026-02-28
      2026-03-02        ~4.6667  2026-05-31      4.6675  2026-05-31

      Correct: line 11, owed 4.67 days, as of 2026-03-02.

    1 ambiguous rule, 0 incorrect examples, 0 overdrawn careers.
    """
  expect ended == CommandResult { exit_code: 1, stdout: "{expected}\n" }
}

test "leave that's due on a Sunday is given the Friday, if the office is closed at weekends" {
  rules = """
    the office is closed at weekends
    carry over at most 5 days
    """
  events = """
    2027-08-23 takes 10 days
    2028-08-21 takes 5 days
    """
  ended = check(rules, events, starts: "2027-01-01 works 40 hours a week")
  expected = """
    Ann, 2027-01-01 to 2030-01-01, in days

      Leave year from  By the rules  By payroll  Shortfall  Accumulated
      2027-01-01                 20      19.995      0.005        0.005
      2028-01-01                 20      19.995      0.005         0.01
      2029-01-01                 20      19.995      0.005        0.015

      On 2030-01-01  Earned  Taken  Expired  Remaining
      By the rules       60     15       40          5
      By payroll     59.985     15   39.985          5

      Starts losing leave on 2028-01-01.
      Take by     Or lose it to        By the rules  By payroll
      2027-12-31  the carryover limit             5       4.995
      2028-12-29  the carryover limit            15      14.995
      2029-12-31  the carryover limit            20      19.995

    0 ambiguous rules, 0 incorrect examples, 0 overdrawn careers.
    """
  expect ended == CommandResult { stdout: "{expected}\n" }
  expect check("carry over at most 5 days", events, starts: "2027-01-01 works 40 hours a week")
    == CommandResult { stdout: "{expected.replace("2028-12-29", "2028-12-31")}\n" }
}

test "the first loss is still given on its own day, at a weekend" {
  rules = """
    the office is closed at weekends
    cap the balance at 15 days, losing the newest leave
    """
  ended = check(rules, options: "--through 2027-02-28")
  expected = """
    Ann, 2026-01-01 to 2027-02-28, in days

      Leave year from  By the rules  By payroll  Shortfall  Accumulated
      2026-01-01                 20      19.995      0.005        0.005
      2027-01-01            ~3.3333      3.3325    ~0.0008      ~0.0058

      On 2027-02-28    Earned  Taken  Expired  Remaining
      By the rules   ~23.3333      0  ~8.3333         15
      By payroll      23.3275      0   8.3275         15

      Starts losing leave on 2026-10-31.
      Take by     Or lose it to  By the rules  By payroll
      2026-10-30  the cap             ~1.6667      1.6625
      2026-11-30  the cap             ~1.6667     ~1.6663
      2026-12-31  the cap             ~1.6667     ~1.6663
      2027-01-29  the cap             ~1.6667     ~1.6663
      2027-02-26  the cap             ~1.6667     ~1.6663

    0 ambiguous rules, 0 incorrect examples, 0 overdrawn careers.
    """
  expect ended == CommandResult { stdout: "{expected}\n" }
}

test "rows that share a Friday aren't merged, and grants keep their last days" {
  events = """
    2026-01-05 receives 1 day to use through 2026-02-27
    2026-01-05 receives 3 days to use through 2026-02-28
    2026-01-05 receives 2 days to use through 2026-03-01
    2026-03-01 example: expired 4 days
    """
  ended = check("the office is closed at weekends", events, "--through 2026-03-31 --grants")
  expected = """
    Ann, 2026-01-01 to 2026-03-31, in days

      Leave year from  By the rules  By payroll  Shortfall  Accumulated
      2026-01-01                 11    ~10.9988    ~0.0013      ~0.0013

      On 2026-03-31    Earned  Taken  Expired  Remaining
      By the rules         11      0        6          5
      By payroll     ~10.9988      0        6    ~4.9988

      Starts losing leave on 2026-02-28.
      Take by     Or lose it to    By the rules  By payroll
      2026-02-27  its expiry date             1           1
      2026-02-27  its expiry date             3           3
      2026-02-27  its expiry date             2           2

      Correct: line 12, expired 4 days, as of 2026-03-01.

      Each grant, by the rules:
      Granted     Last day     Earned  Taken  Expired  Remaining
      2026-01-05  2026-02-27        1      0        1          0
      2026-01-05  2026-02-28        3      0        3          0
      2026-01-05  2026-03-01        2      0        2          0
      2026-01-31  none        ~1.6667      0        0    ~1.6667
      2026-02-28  none        ~1.6667      0        0    ~1.6667
      2026-03-31  none        ~1.6667      0        0    ~1.6667

      Each grant, by payroll:
      Granted     Last day     Earned  Taken  Expired  Remaining
      2026-01-05  2026-02-27        1      0        1          0
      2026-01-05  2026-02-28        3      0        3          0
      2026-01-05  2026-03-01        2      0        2          0
      2026-01-31  none        ~1.6663      0        0    ~1.6663
      2026-02-28  none        ~1.6663      0        0    ~1.6663
      2026-03-31  none        ~1.6663      0        0    ~1.6663

    0 ambiguous rules, 0 incorrect examples, 0 overdrawn careers.
    """
  expect ended == CommandResult { stdout: "{expected}\n" }
}

test "a career ends by the date before it's moved to an earlier leave year" {
  ended = check(
    "the office is closed at weekends",
    "2025-06-02 receives 2 days to use through 2028-01-02",
    starts: "2025-01-01 works 40 hours a week",
  )
  expected = """
    Ann, 2025-01-01 to 2029-01-01, in days

      Leave year from  By the rules  By payroll  Shortfall  Accumulated
      2025-01-01                 22      21.995      0.005        0.005
      2026-01-01                 20      19.995      0.005         0.01
      2027-01-01                 20      19.995      0.005        0.015
      2028-01-01                 20      19.995      0.005         0.02

      On 2029-01-01  Earned  Taken  Expired  Remaining
      By the rules       82      0        2         80
      By payroll      81.98      0        2      79.98

      Starts losing leave on 2028-01-03.
      Take by     Or lose it to    By the rules  By payroll
      2027-12-31  its expiry date             2           2

    0 ambiguous rules, 0 incorrect examples, 0 overdrawn careers.
    """
  expect ended == CommandResult { stdout: "{expected}\n" }
}

test "a row that's due after a leaver's last day isn't listed, and the weekend rule can repeat" {
  rules = """
    the office is closed at weekends
    leave lasts 7 months
    The office is closed at weekends
    """
  events = """
    2026-05-02 takes 1 day
    2026-11-14 leaves
    """
  ended = check(rules, events)
  expected = """
    Ann, 2026-01-01 to 2026-11-14, in days

      Leave year from  By the rules  By payroll  Shortfall  Accumulated
      2026-01-01           ~17.4444       17.44    ~0.0044      ~0.0044

      On 2026-11-14    Earned  Taken  Expired  Remaining
      By the rules   ~17.4444      1        4   ~12.4444
      By payroll        17.44      1  ~3.9988   ~12.4413

      Starts losing leave on 2026-09-01.
      Take by     Or lose it to    By the rules  By payroll
      2026-08-31  its expiry date       ~0.6667     ~0.6663
      2026-09-28  its expiry date       ~1.6667     ~1.6663
      2026-10-30  its expiry date       ~1.6667     ~1.6663

    0 ambiguous rules, 0 incorrect examples, 0 overdrawn careers.
    """
  expect ended == CommandResult { stdout: "{expected}\n" }
}

test "the office can't be closed on other days" {
  expect check("the office is closed on Mondays") == CommandResult {
    exit_code: 2,
    stderr: "leave: line 6: expected a rule such as 'the office is closed at weekends'\n",
  }
}

test "a page break ends a comment, and counts in line numbers" {
  ended = check(
    changed: "accrue monthly  # section 7\u{c}carry over at most 5 days",
    starts: "2028-01-01 works 40 hours a week  # page 2\u{c}2029-01-01 example: remaining 20 days",
  )
  expected = """
    Ann, 2028-01-01 to 2031-01-01, in days

      Leave year from  By the rules  By payroll  Shortfall  Accumulated
      2028-01-01                 20      19.995      0.005        0.005
      2029-01-01                 20      19.995      0.005         0.01
      2030-01-01                 20      19.995      0.005        0.015

      On 2031-01-01  Earned  Taken  Expired  Remaining
      By the rules       60      0       55          5
      By payroll     59.985      0   54.985          5

      Starts losing leave on 2029-01-01.
      Take by     Or lose it to        By the rules  By payroll
      2028-12-31  the carryover limit            15      14.995
      2029-12-31  the carryover limit            20      19.995
      2030-12-31  the carryover limit            20      19.995

      INCORRECT: line 9, remaining 20 days, as of 2029-01-01.
        The rules give 5, and payroll gives 5.

    0 ambiguous rules, 1 incorrect example, 0 overdrawn careers.
    """
  expect ended == CommandResult { exit_code: 1, stdout: "{expected}\n" }
}

test "a fully worded line is assumed ahead of a vague one above it" {
  changed = """
    accrue twice a month
    payroll rounds to 0.01 hours
    """
  ended = check(
    "payroll rounds down to 0.01 hours",
    options: "--through 2027-12-31",
    changed: changed,
    starts: "2027-01-01 works 40 hours a week",
  )
  expected = """
    AMBIGUOUS: line 6. Write just one of these.
      payroll rounds down to 0.01 hours
        This report assumes this reading.
      payroll rounds half up to 0.01 hours  # from line 5
        Ann first differs on 2027-01-15 by payroll: earned 6.67 hours instead of 6.66.
      payroll rounds half even to 0.01 hours  # from line 5
        Ann first differs on 2027-01-15 by payroll: earned 6.67 hours instead of 6.66.
      payroll rounds up to 0.01 hours  # from line 5
        Ann first differs on 2027-01-15 by payroll: earned 6.67 hours instead of 6.66.

    Ann, 2027-01-01 to 2027-12-31, in days

      Leave year from  By the rules  By payroll  Shortfall  Accumulated
      2027-01-01                 20       19.98       0.02         0.02

      On 2027-12-31  Earned  Taken  Expired  Remaining
      By the rules       20      0        0         20
      By payroll      19.98      0        0      19.98

      No leave is lost by 2027-12-31.

    1 ambiguous rule, 0 incorrect examples, 0 overdrawn careers.
    """
  expect ended == CommandResult { exit_code: 1, stdout: "{expected}\n" }
}

test "an example is judged by the fully worded line" {
  rules = """
    carried leave expires on March 31
    carried leave expires at the start of March 31
    """
  ended = check(
    rules,
    "2028-03-31 example: remaining 5 days",
    "--through 2028-03-31",
    starts: "2027-01-01 works 40 hours a week",
  )
  expected = """
    AMBIGUOUS: line 7. Write just one of these.
      carried leave expires at the start of March 31
        This report assumes this reading.
      carried leave expires at the end of March 31  # from line 6
        Ann first differs on 2028-03-31: expired 0 hours instead of 160.
        The example on line 10 would be incorrect.

    Ann, 2027-01-01 to 2028-03-31, in days

      Leave year from  By the rules  By payroll  Shortfall  Accumulated
      2027-01-01                 20      19.995      0.005        0.005
      2028-01-01                  5     ~4.9988    ~0.0013      ~0.0063

      On 2028-03-31    Earned  Taken  Expired  Remaining
      By the rules         25      0       20          5
      By payroll     ~24.9938      0   19.995    ~4.9988

      Starts losing leave on 2028-03-31.
      Take by     Or lose it to    By the rules  By payroll
      2028-03-30  its expiry date            20      19.995

      Correct: line 10, remaining 5 days, as of 2028-03-31.
        But payroll gives ~4.9988.

    1 ambiguous rule, 0 incorrect examples, 0 overdrawn careers.
    """
  expect ended == CommandResult { exit_code: 1, stdout: "{expected}\n" }
}

test "a reading's two figures get the places that tell them apart" {
  changed = """
    accrue twice a month
    payroll rounds to 0.00001 hours
    """
  ended = check(
    options: "--through 2027-12-31",
    changed: changed,
    starts: "2027-01-01 works 40 hours a week",
  )
  expected = """
    AMBIGUOUS: line 5. Write just one of these.
      payroll rounds half up to 0.00001 hours
        This report assumes this reading.
      payroll rounds half even to 0.00001 hours
        No sample career's totals would change.
      payroll rounds down to 0.00001 hours
        Ann first differs on 2027-01-15 by payroll: earned 6.66666 hours instead of 6.66667.
      payroll rounds up to 0.00001 hours
        No sample career's totals would change.

    Ann, 2027-01-01 to 2027-12-31, in days

      Leave year from  By the rules  By payroll  Shortfall  Accumulated
      2027-01-01                 20    20.00001   -0.00001     -0.00001

      On 2027-12-31    Earned  Taken  Expired  Remaining
      By the rules         20      0        0         20
      By payroll     20.00001      0        0   20.00001

      No leave is lost by 2027-12-31.

    1 ambiguous rule, 0 incorrect examples, 0 overdrawn careers.
    """
  expect ended == CommandResult { exit_code: 1, stdout: "{expected}\n" }
}

test "a row gets its Friday if another, which keeps its Sunday, spends its leave" {
  rules = """
    carry over at most 0 days
    the office is closed at weekends
    """
  events = """
    2028-12-30 receives 1 day to use through 2028-12-31
    career Bo
    2033-01-01 works 40 hours a week
    """
  ended = check(rules, events, starts: "2028-01-01 works 40 hours a week")
  expected = """
    Ann, 2028-01-01 to 2030-01-01, in days

      Leave year from  By the rules  By payroll  Shortfall  Accumulated
      2028-01-01                 21      20.995      0.005        0.005
      2029-01-01                 20      19.995      0.005         0.01

      On 2030-01-01  Earned  Taken  Expired  Remaining
      By the rules       41      0       41          0
      By payroll      40.99      0    40.99          0

      Starts losing leave on 2029-01-01.
      Take by              Or lose it to        By the rules  By payroll
      2028-12-29           its expiry date                 1           1
      2028-12-31 (Sunday)  the carryover limit            20      19.995
      2029-12-31           the carryover limit            20      19.995

    Bo, 2033-01-01 to 2035-01-01, in days

      Leave year from  By the rules  By payroll  Shortfall  Accumulated
      2033-01-01                 20      19.995      0.005        0.005
      2034-01-01                 20      19.995      0.005         0.01

      On 2035-01-01  Earned  Taken  Expired  Remaining
      By the rules       40      0       40          0
      By payroll      39.99      0    39.99          0

      Starts losing leave on 2034-01-01.
      Take by                Or lose it to        By the rules  By payroll
      2033-12-31 (Saturday)  the carryover limit            20      19.995
      2034-12-31 (Sunday)    the carryover limit            20      19.995

    0 ambiguous rules, 0 incorrect examples, 0 overdrawn careers.
    """
  expect ended == CommandResult { stdout: "{expected}\n" }
}

test "a row that keeps its weekend date doesn't cost a later year's row its Friday" {
  rules = """
    carry over at most 10 days
    advance up to 10 days a year
    the office is closed at weekends
    """
  events = """
    2027-10-09 receives 1 day to use through 2027-10-10
    2027-11-01 takes 10 days
    """
  ended = check(rules, events, changed: "accrue yearly", starts: "2027-10-01 works 40 hours a week")
  expected = """
    Ann, 2027-10-01 to 2029-01-01, in days

      Leave year from  By the rules  By payroll  Shortfall  Accumulated
      2027-01-01            ~6.0411        6.04    ~0.0011      ~0.0011
      2028-01-01                 20          20          0      ~0.0011

      On 2029-01-01    Earned  Taken  Expired  Remaining
      By the rules   ~26.0411     10  ~6.0411         10
      By payroll        26.04     10     6.04         10

      Starts losing leave on 2027-10-11.
      Take by              Or lose it to        By the rules  By payroll
      2027-10-10 (Sunday)  its expiry date                 1           1
      2028-12-29           the carryover limit       ~5.0411        5.04

      Advanced on  By the rules   Repaid on  By payroll   Repaid on
      2027-11-01             10  2028-12-31          10  2028-12-31

    0 ambiguous rules, 0 incorrect examples, 0 overdrawn careers.
    """
  expect ended == CommandResult { stdout: "{expected}\n" }
}
