// Leave that's taken in advance.
import server/scenarios { CommandResult }
import ./command { check }

with scenarios

test "only what's beyond the room is overdrawn" {
  events = """
    2026-02-16 takes 5 days
    2026-03-09 takes 4 days
    2026-03-09 example: remaining 0 days
    career Bo
    2026-01-01 works 40 hours a week
    2026-03-31 takes 5 days
    2026-03-31 example: owed 0 days
    """
  ended = check("advance up to 5 days at a time", events, "--through 2026-12-31")
  expected = """
    Ann, 2026-01-01 to 2026-12-31, in days

      Leave year from  By the rules  By payroll  Shortfall  Accumulated
      2026-01-01                 20      19.995      0.005        0.005

      On 2026-12-31  Earned    Taken  Expired  Remaining
      By the rules       20  ~8.3333        0   ~11.6667
      By payroll     19.995   8.3325        0    11.6625

      No leave is lost by 2026-12-31.

      Advanced on  By the rules   Repaid on  By payroll   Repaid on
      2026-02-16        ~3.3333  2026-03-31     ~3.3338  2026-04-30
      2026-03-09        ~3.3333  2026-05-31      3.3325  2026-06-30

      OVERDRAWN: takes more leave than the balance holds.
      Not covered on  By the rules  By payroll
      2026-03-09           ~0.6667      0.6675

      INCORRECT: line 11, remaining 0 days, as of 2026-03-09.
        The rules give -5, and payroll gives -5.

    Bo, 2026-01-01 to 2026-12-31, in days

      Leave year from  By the rules  By payroll  Shortfall  Accumulated
      2026-01-01                 20      19.995      0.005        0.005

      On 2026-12-31  Earned  Taken  Expired  Remaining
      By the rules       20      5        0         15
      By payroll     19.995      5        0     14.995

      No leave is lost by 2026-12-31.

      Advanced on  By the rules  Repaid on  By payroll   Repaid on
      2026-03-31              0          -     ~0.0013  2026-04-30

      Correct: line 15, owed 0 days, as of 2026-03-31.
        But payroll gives ~0.0013.

    0 ambiguous rules, 1 incorrect example, 1 overdrawn career.
    """
  expect ended == CommandResult { exit_code: 1, stdout: "{expected}\n" }
}

test "a yearly limit counts what was repaid, and starts again with the leave year" {
  rules = """
    advance up to 40 hours a year
    cap the balance at 2 days, losing the newest leave
    leave lasts 12 months
    """
  events = """
    2026-10-05 takes 3 days
    2026-10-31 receives 2 days to use through 2026-11-15
    2026-12-14 takes 5 days
    2027-01-04 takes 2 days
    """
  ended = check(
    rules,
    events,
    "--through 2027-03-31 --grants",
    starts: "2026-10-01 works 40 hours a week",
  )
  expected = """
    Ann, 2026-10-01 to 2027-03-31, in days

      Leave year from  By the rules  By payroll  Shortfall  Accumulated
      2026-01-01                  7     ~6.9988    ~0.0013      ~0.0013
      2027-01-01                  5     ~4.9988    ~0.0013       0.0025

      On 2027-03-31   Earned  Taken  Expired  Remaining
      By the rules        12      9        1          2
      By payroll     11.9975      9   0.9975          2

      Starts losing leave on 2026-11-30.
      Take by     Or lose it to  By the rules  By payroll
      2026-11-30  the cap             ~0.3334      0.3325
      2027-03-31  the cap             ~0.6667       0.665

      Advanced on  By the rules   Repaid on  By payroll   Repaid on
      2026-10-05              3  2026-10-31           3  2026-10-31
      2026-12-14              2  2027-01-31           2  2027-01-31
      2027-01-04              2  2027-02-28           2  2027-02-28

      OVERDRAWN: takes more leave than the balance holds.
      Not covered on  By the rules  By payroll
      2026-12-14                 1           1

      Each grant, by the rules:
      Granted     Last day     Earned    Taken  Expired  Remaining
      2026-10-31  2027-10-31  ~1.6667  ~1.6667        0          0
      2026-10-31  2026-11-15        2        2        0          0
      2026-11-30  2027-11-30  ~1.6667  ~1.3333  ~0.3333          0
      2026-12-31  2027-12-31  ~1.6667  ~1.6667        0          0
      2027-01-31  2028-01-31  ~1.6667  ~1.6667        0          0
      2027-02-28  2028-02-28  ~1.6667  ~0.6667        0          1
      2027-03-31  2028-03-31  ~1.6667        0  ~0.6667          1

      Each grant, by payroll:
      Granted     Last day     Earned    Taken  Expired  Remaining
      2026-10-31  2027-10-31  ~1.6663  ~1.6663        0          0
      2026-10-31  2026-11-15        2        2        0          0
      2026-11-30  2027-11-30  ~1.6663  ~1.3338   0.3325          0
      2026-12-31  2027-12-31  ~1.6663  ~1.6663        0          0
      2027-01-31  2028-01-31  ~1.6663  ~1.6663        0          0
      2027-02-28  2028-02-28  ~1.6663   0.6675        0    ~0.9988
      2027-03-31  2028-03-31  ~1.6663        0    0.665    ~1.0013

    0 ambiguous rules, 0 incorrect examples, 1 overdrawn career.
    """
  expect ended == CommandResult { exit_code: 1, stdout: "{expected}\n" }
}

test "a year's leave can be available from its first day" {
  rules = """
    advance the rest of the leave year
    carry over at most 5 days
    """
  events = """
    2026-01-01 example: available 20 days
    2026-08-24 takes 10 days
    2026-08-24 example: owed 10 days
    2026-08-24 example: available 10 days
    2026-12-31 example: remaining 10 days
    """
  ended = check(rules, events, changed: "accrue yearly")
  expected = """
    Ann, 2026-01-01 to 2028-01-01, in days

      Leave year from  By the rules  By payroll  Shortfall  Accumulated
      2026-01-01                 20          20          0            0
      2027-01-01                 20          20          0            0

      On 2028-01-01  Earned  Taken  Expired  Remaining
      By the rules       40     10       25          5
      By payroll         40     10       25          5

      Starts losing leave on 2027-01-01.
      Take by     Or lose it to        By the rules  By payroll
      2026-12-31  the carryover limit             5           5
      2027-12-31  the carryover limit            20          20

      Advanced on  By the rules   Repaid on  By payroll   Repaid on
      2026-08-24             10  2026-12-31          10  2026-12-31

      Correct: line 10, available 20 days, as of 2026-01-01.
      Correct: line 12, owed 10 days, as of 2026-08-24.
      Correct: line 13, available 10 days, as of 2026-08-24.
      Correct: line 14, remaining 10 days, as of 2026-12-31.

    0 ambiguous rules, 0 incorrect examples, 0 overdrawn careers.
    """
  expect ended == CommandResult { stdout: "{expected}\n" }
}

test "an advance stands when the room shrinks, and is owed into the next year" {
  rules = """
    advance the rest of the leave year
    carry over at most 0 days
    """
  events = """
    2026-03-02 takes 18 days
    2026-07-01 works 20 hours a week
    2026-06-30 example: available 2 days
    2026-07-01 example: available 0 days
    2026-09-07 takes 1 day
    2027-01-01 example: owed 3 days
    2027-01-01 example: available 7 days
    """
  ended = check(rules, events)
  expected = """
    Ann, 2026-01-01 to 2029-01-01, in days

      Leave year from  By the rules  By payroll  Shortfall  Accumulated
      2026-01-01                 15     14.9925     0.0075       0.0075
      2027-01-01                 10        9.99       0.01       0.0175
      2028-01-01                 10        9.99       0.01       0.0275

      On 2029-01-01   Earned  Taken  Expired  Remaining
      By the rules        35     18       17          0
      By payroll     34.9725     18  16.9725          0

      Starts losing leave on 2028-01-01.
      Take by     Or lose it to        By the rules  By payroll
      2027-12-31  the carryover limit             7      6.9825
      2028-12-31  the carryover limit            10        9.99

      Advanced on  By the rules   Repaid on  By payroll   Repaid on
      2026-03-02       ~14.6667  2027-04-30     14.6675  2027-04-30

      OVERDRAWN: takes more leave than the balance holds.
      Not covered on  By the rules  By payroll
      2026-09-07                 1           1

      Correct: line 12, available 2 days, as of 2026-06-30.
        But payroll gives 1.995.
      Correct: line 13, available 0 days, as of 2026-07-01.
      Correct: line 15, owed 3 days, as of 2027-01-01.
        But payroll gives 3.0075.
      Correct: line 16, available 7 days, as of 2027-01-01.
        But payroll gives 6.9825.

    0 ambiguous rules, 0 incorrect examples, 1 overdrawn career.
    """
  expect ended == CommandResult { exit_code: 1, stdout: "{expected}\n" }
}

test "a service step is foreseen, and a leaver's last day has no room" {
  rules = """
    promise 26 days a year after 1 year
    advance the rest of the leave year
    """
  events = """
    2026-01-02 takes 40 days
    2026-01-01 example: available 33.2 days
    career Bo
    2026-12-01 works 20 hours a week
    2026-12-21 takes 2 days
    2026-12-21 leaves
    """
  ended = check(
    rules,
    events,
    "--through 2026-12-31",
    changed: "accrue fortnightly from 2026-01-01, 26 times a year",
    starts: "2025-07-01 works 40 hours a week",
  )
  expected = """
    Ann, 2025-07-01 to 2026-12-31, in days

      Leave year from  By the rules  By payroll  Shortfall  Accumulated
      2025-01-01            ~9.3956     ~9.3888    ~0.0069      ~0.0069
      2026-01-01           ~22.8022      22.795    ~0.0072      ~0.0141

      On 2026-12-31    Earned     Taken  Expired  Remaining
      By the rules   ~32.1978  ~32.1978        0          0
      By payroll     ~32.1838  ~32.1838        0          0

      No leave is lost by 2026-12-31.

      Advanced on  By the rules   Repaid on  By payroll   Repaid on
      2026-01-02        ~22.033  2026-12-17    ~22.0263  2026-12-17

      OVERDRAWN: takes more leave than the balance holds.
      Not covered on  By the rules  By payroll
      2026-01-02           ~7.8022     ~7.8163

      INCORRECT: line 11, available 33.2 days, as of 2026-01-01.
        The rules give ~32.1978, and payroll gives ~32.1838.

    Bo, 2026-12-01 to 2026-12-21, in days

      Leave year from  By the rules  By payroll  Shortfall  Accumulated
      2026-01-01             ~0.467       0.465     ~0.002       ~0.002

      On 2026-12-21  Earned   Taken  Expired  Remaining
      By the rules   ~0.467  ~0.467        0          0
      By payroll      0.465   0.465        0          0

      No leave is lost by 2026-12-21.

      OVERDRAWN: takes more leave than the balance holds.
      Not covered on  By the rules  By payroll
      2026-12-21            ~1.533       1.535

    0 ambiguous rules, 1 incorrect example, 2 overdrawn careers.
    """
  expect ended == CommandResult { exit_code: 1, stdout: "{expected}\n" }
}

test "a leaver who borrowed the rest of the year is left owing it" {
  events = """
    2026-02-02 takes 15 days
    2026-04-15 leaves
    """
  ended = check("advance the rest of the leave year", events, "--grants")
  expected = """
    Ann, 2026-01-01 to 2026-04-15, in days

      Leave year from  By the rules  By payroll  Shortfall  Accumulated
      2026-01-01            ~5.8333     ~5.8313    ~0.0021      ~0.0021

      On 2026-04-15   Earned  Taken  Expired  Remaining
      By the rules   ~5.8333     15        0   ~-9.1667
      By payroll     ~5.8313     15        0   ~-9.1688

      No leave is lost by 2026-04-15.

      Advanced on  By the rules  Repaid on  By payroll  Repaid on
      2026-02-02       ~13.3333     unpaid    ~13.3338     unpaid
      Leaves owing ~9.1667 by the rules and ~9.1688 by payroll.

      Each grant, by the rules:
      Granted     Last day   Earned    Taken  Expired  Remaining
      2026-01-31  none      ~1.6667  ~1.6667        0          0
      2026-02-28  none      ~1.6667  ~1.6667        0          0
      2026-03-31  none      ~1.6667  ~1.6667        0          0
      2026-04-15  none      ~0.8333  ~0.8333        0          0
      owed        none            0  ~9.1667        0   ~-9.1667

      Each grant, by payroll:
      Granted     Last day   Earned    Taken  Expired  Remaining
      2026-01-31  none      ~1.6663  ~1.6663        0          0
      2026-02-28  none      ~1.6663  ~1.6663        0          0
      2026-03-31  none      ~1.6663  ~1.6663        0          0
      2026-04-15  none       0.8325   0.8325        0          0
      owed        none            0  ~9.1688        0   ~-9.1688

    0 ambiguous rules, 0 incorrect examples, 0 overdrawn careers.
    """
  expect ended == CommandResult { stdout: "{expected}\n" }
}

test "a leaver who owes leave only by payroll has a line and a last row for it" {
  ended = check(
    "advance up to 5 days at a time",
    "2026-03-31 takes 5 days\n2026-03-31 leaves",
    "--grants",
  )
  advances = """
    Advanced on  By the rules  Repaid on  By payroll  Repaid on
      2026-03-31              0          -     ~0.0013     unpaid
      Leaves owing 0 by the rules and ~0.0013 by payroll.
    """
  expect ended.exit_code == 0 and ended.stdout.contains("\n\n  {advances}\n\n")
  expect ended.stdout.count("  owed  ") == 1
  expect ended.stdout.contains(
    "  owed        none            0  ~0.0013        0   ~-0.0013\n\n0 ambiguous"
  )
}
