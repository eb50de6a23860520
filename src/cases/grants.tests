// What becomes of each grant, and which of them a cap takes.
import server/scenarios { CommandResult }
import ./command { check }

with scenarios

test "--grants shows what became of each grant" {
  ended = check("leave lasts 1 month", "2026-02-28 takes 1 day", "--grants --through 2026-03-01")
  expected = """
    Each grant, by the rules:
      Granted     Last day     Earned  Taken  Expired  Remaining
      2026-01-31  2026-02-28  ~1.6667      1  ~0.6667          0
      2026-02-28  2026-03-28  ~1.6667      0        0    ~1.6667

      Each grant, by payroll:
    """
  expect ended.stdout.contains(expected)
}

test "awards are newer than their day's installment, and --grants keeps their order" {
  events = """
    2027-01-31 receives 2 days to use through 2027-02-10
    2027-01-31 receives 27 days
    2027-01-31 receives 4 days to use through 2027-02-20
    career Bo
    2027-01-01 works 40 hours a week
    2027-01-31 receives 30 days
    """
  ended = check(
    "cap the balance at 30 days, losing the newest leave",
    events,
    "--through 2027-02-21 --grants",
    starts: "2027-01-01 works 40 hours a week",
  )
  expected = """
    Ann, 2027-01-01 to 2027-02-21, in days

      Leave year from  By the rules  By payroll  Shortfall  Accumulated
      2027-01-01           ~34.6667    ~34.6663    ~0.0004      ~0.0004

      On 2027-02-21    Earned  Taken  Expired  Remaining
      By the rules   ~34.6667      0        6   ~28.6667
      By payroll     ~34.6663      0        6   ~28.6663

      Starts losing leave on 2027-01-31.
      Take by     Or lose it to    By the rules  By payroll
      2027-01-31  the cap               ~4.6667     ~4.6663
      2027-02-20  its expiry date       ~1.3334     ~1.3338

      Each grant, by the rules:
      Granted     Last day     Earned  Taken  Expired  Remaining
      2027-01-31  none        ~1.6667      0        0    ~1.6667
      2027-01-31  2027-02-10        2      0        2          0
      2027-01-31  none             27      0        0         27
      2027-01-31  2027-02-20        4      0        4          0

      Each grant, by payroll:
      Granted     Last day     Earned  Taken  Expired  Remaining
      2027-01-31  none        ~1.6663      0        0    ~1.6663
      2027-01-31  2027-02-10        2      0        2          0
      2027-01-31  none             27      0        0         27
      2027-01-31  2027-02-20        4      0        4          0

    Bo, 2027-01-01 to 2027-02-21, in days

      Leave year from  By the rules  By payroll  Shortfall  Accumulated
      2027-01-01           ~31.6667    ~31.6663    ~0.0004      ~0.0004

      On 2027-02-21    Earned  Taken  Expired  Remaining
      By the rules   ~31.6667      0  ~1.6667         30
      By payroll     ~31.6663      0  ~1.6663         30

      Starts losing leave on 2027-01-31.
      Take by     Or lose it to  By the rules  By payroll
      2027-01-31  the cap             ~1.6667     ~1.6663

      Each grant, by the rules:
      Granted     Last day   Earned  Taken  Expired  Remaining
      2027-01-31  none      ~1.6667      0        0    ~1.6667
      2027-01-31  none           30      0  ~1.6667   ~28.3333

      Each grant, by payroll:
      Granted     Last day   Earned  Taken  Expired  Remaining
      2027-01-31  none      ~1.6663      0        0    ~1.6663
      2027-01-31  none           30      0  ~1.6663   ~28.3338

    0 ambiguous rules, 0 incorrect examples, 0 overdrawn careers.
    """
  expect ended == CommandResult { stdout: "{expected}\n" }
}

test "a cap takes the award that expires soonest, whichever line is first" {
  events = """
    2027-01-01 receives 5 days to use through 2027-03-31
    2027-01-01 receives 28 days
    2027-04-01 example: remaining 28 days
    career Bo
    2027-01-01 works 40 hours a week
    2027-01-01 receives 28 days
    2027-01-01 receives 5 days to use through 2027-03-31
    2027-04-01 example: remaining 28 days
    """
  ended = check(
    "cap the balance at 30 days, losing the newest leave",
    events,
    "--through 2027-04-01",
    changed: "accrue twice a month",
    starts: "2027-01-01 works 40 hours a week",
  )
  expected = """
    Ann, 2027-01-01 to 2027-04-01, in days

      Leave year from  By the rules  By payroll  Shortfall  Accumulated
      2027-01-01                 38      37.995      0.005        0.005

      On 2027-04-01  Earned  Taken  Expired  Remaining
      By the rules       38      0       10         28
      By payroll     37.995      0    9.995         28

      Starts losing leave on 2027-01-01.
      Take by     Or lose it to  By the rules  By payroll
      2027-01-01  the cap                   3           3
      2027-01-15  the cap             ~0.8334      0.8325
      2027-01-31  the cap             ~0.8334      0.8325
      2027-02-15  the cap             ~0.8334      0.8325
      2027-02-28  the cap             ~0.8334      0.8325
      2027-03-15  the cap             ~0.8334      0.8325
      2027-03-31  the cap             ~0.8334      0.8325

      Correct: line 11, remaining 28 days, as of 2027-04-01.

    Bo, 2027-01-01 to 2027-04-01, in days

      Leave year from  By the rules  By payroll  Shortfall  Accumulated
      2027-01-01                 38      37.995      0.005        0.005

      On 2027-04-01  Earned  Taken  Expired  Remaining
      By the rules       38      0       10         28
      By payroll     37.995      0    9.995         28

      Starts losing leave on 2027-01-01.
      Take by     Or lose it to  By the rules  By payroll
      2027-01-01  the cap                   3           3
      2027-01-15  the cap             ~0.8334      0.8325
      2027-01-31  the cap             ~0.8334      0.8325
      2027-02-15  the cap             ~0.8334      0.8325
      2027-02-28  the cap             ~0.8334      0.8325
      2027-03-15  the cap             ~0.8334      0.8325
      2027-03-31  the cap             ~0.8334      0.8325

      Correct: line 16, remaining 28 days, as of 2027-04-01.

    0 ambiguous rules, 0 incorrect examples, 0 overdrawn careers.
    """
  expect ended == CommandResult { stdout: "{expected}\n" }
}

test "a grant's last day is the earlier of its lifetime's and the carryover deadline's" {
  rules = """
    cap the balance at 4 days, losing the leave that expires soonest
    leave lasts 4 months
    carried leave expires at the start of February 29
    """
  ended = check(
    rules,
    "2027-12-06 takes 1 day",
    "--through 2028-03-01 --grants",
    starts: "2027-09-01 works 40 hours a week",
  )
  expected = """
    Ann, 2027-09-01 to 2028-03-01, in days

      Leave year from  By the rules  By payroll  Shortfall  Accumulated
      2027-01-01            ~6.6667       6.665    ~0.0017      ~0.0017
      2028-01-01            ~3.3333      3.3325    ~0.0008       0.0025

      On 2028-03-01  Earned  Taken  Expired  Remaining
      By the rules       10      1  ~5.6667    ~3.3333
      By payroll     9.9975      1    5.665     3.3325

      Starts losing leave on 2027-11-30.
      Take by     Or lose it to    By the rules  By payroll
      2027-11-30  the cap                     1     ~0.9988
      2027-12-31  the cap               ~0.6667     ~0.6663
      2028-01-31  the cap               ~1.6667     ~1.6663
      2028-02-28  its expiry date       ~2.3334     ~2.3338

      Each grant, by the rules:
      Granted     Last day     Earned    Taken  Expired  Remaining
      2027-09-30  2028-01-30  ~1.6667  ~0.6667        1          0
      2027-10-31  2028-02-28  ~1.6667  ~0.3333  ~1.3333          0
      2027-11-30  2028-02-28  ~1.6667        0  ~1.6667          0
      2027-12-31  2028-02-28  ~1.6667        0  ~1.6667          0
      2028-01-31  2028-05-31  ~1.6667        0        0    ~1.6667
      2028-02-29  2028-06-29  ~1.6667        0        0    ~1.6667

      Each grant, by payroll:
      Granted     Last day     Earned   Taken  Expired  Remaining
      2027-09-30  2028-01-30  ~1.6663  0.6675  ~0.9988          0
      2027-10-31  2028-02-28  ~1.6663  0.3325  ~1.3338          0
      2027-11-30  2028-02-28  ~1.6663       0  ~1.6663          0
      2027-12-31  2028-02-28  ~1.6663       0  ~1.6663          0
      2028-01-31  2028-05-31  ~1.6663       0        0    ~1.6663
      2028-02-29  2028-06-29  ~1.6663       0        0    ~1.6663

    0 ambiguous rules, 0 incorrect examples, 0 overdrawn careers.
    """
  expect ended == CommandResult { stdout: "{expected}\n" }
}
