// An office that's closed at weekends.
import server/scenarios { CommandResult }
import ./command { check }

with scenarios

test "leave that's due on a Sunday is given the Friday, if the office is closed at weekends" {
  rules = """
    the office is closed at weekends
    carry over at most 5 days
    """
  events = """
    2027-08-23 takes 10 days
    2028-08-21 takes 5 days
    """
  ended = check(rules, events, starts: "2027-01-01 works 40 hours a week")
  expected = """
    Ann, 2027-01-01 to 2030-01-01, in days

      Leave year from  By the rules  By payroll  Shortfall  Accumulated
      2027-01-01                 20      19.995      0.005        0.005
      2028-01-01                 20      19.995      0.005         0.01
      2029-01-01                 20      19.995      0.005        0.015

      On 2030-01-01  Earned  Taken  Expired  Remaining
      By the rules       60     15       40          5
      By payroll     59.985     15   39.985          5

      Starts losing leave on 2028-01-01.
      Take by     Or lose it to        By the rules  By payroll
      2027-12-31  the carryover limit             5       4.995
      2028-12-29  the carryover limit            15      14.995
      2029-12-31  the carryover limit            20      19.995

    0 ambiguous rules, 0 incorrect examples, 0 overdrawn careers.
    """
  expect ended == CommandResult { stdout: "{expected}\n" }
  expect check("carry over at most 5 days", events, starts: "2027-01-01 works 40 hours a week")
    == CommandResult { stdout: "{expected.replace("2028-12-29", "2028-12-31")}\n" }
}

test "the first loss is still given on its own day, at a weekend" {
  rules = """
    the office is closed at weekends
    cap the balance at 15 days, losing the newest leave
    """
  ended = check(rules, options: "--through 2027-02-28")
  expected = """
    Ann, 2026-01-01 to 2027-02-28, in days

      Leave year from  By the rules  By payroll  Shortfall  Accumulated
      2026-01-01                 20      19.995      0.005        0.005
      2027-01-01            ~3.3333      3.3325    ~0.0008      ~0.0058

      On 2027-02-28    Earned  Taken  Expired  Remaining
      By the rules   ~23.3333      0  ~8.3333         15
      By payroll      23.3275      0   8.3275         15

      Starts losing leave on 2026-10-31.
      Take by     Or lose it to  By the rules  By payroll
      2026-10-30  the cap             ~1.6667      1.6625
      2026-11-30  the cap             ~1.6667     ~1.6663
      2026-12-31  the cap             ~1.6667     ~1.6663
      2027-01-29  the cap             ~1.6667     ~1.6663
      2027-02-26  the cap             ~1.6667     ~1.6663

    0 ambiguous rules, 0 incorrect examples, 0 overdrawn careers.
    """
  expect ended == CommandResult { stdout: "{expected}\n" }
}

test "rows that share a Friday aren't merged, and grants keep their last days" {
  events = """
    2026-01-05 receives 1 day to use through 2026-02-27
    2026-01-05 receives 3 days to use through 2026-02-28
    2026-01-05 receives 2 days to use through 2026-03-01
    2026-03-01 example: expired 4 days
    """
  ended = check("the office is closed at weekends", events, "--through 2026-03-31 --grants")
  expected = """
    Ann, 2026-01-01 to 2026-03-31, in days

      Leave year from  By the rules  By payroll  Shortfall  Accumulated
      2026-01-01                 11    ~10.9988    ~0.0013      ~0.0013

      On 2026-03-31    Earned  Taken  Expired  Remaining
      By the rules         11      0        6          5
      By payroll     ~10.9988      0        6    ~4.9988

      Starts losing leave on 2026-02-28.
      Take by     Or lose it to    By the rules  By payroll
      2026-02-27  its expiry date             1           1
      2026-02-27  its expiry date             3           3
      2026-02-27  its expiry date             2           2

      Correct: line 12, expired 4 days, as of 2026-03-01.

      Each grant, by the rules:
      Granted     Last day     Earned  Taken  Expired  Remaining
      2026-01-05  2026-02-27        1      0        1          0
      2026-01-05  2026-02-28        3      0        3          0
      2026-01-05  2026-03-01        2      0        2          0
      2026-01-31  none        ~1.6667      0        0    ~1.6667
      2026-02-28  none        ~1.6667      0        0    ~1.6667
      2026-03-31  none        ~1.6667      0        0    ~1.6667

      Each grant, by payroll:
      Granted     Last day     Earned  Taken  Expired  Remaining
      2026-01-05  2026-02-27        1      0        1          0
      2026-01-05  2026-02-28        3      0        3          0
      2026-01-05  2026-03-01        2      0        2          0
      2026-01-31  none        ~1.6663      0        0    ~1.6663
      2026-02-28  none        ~1.6663      0        0    ~1.6663
      2026-03-31  none        ~1.6663      0        0    ~1.6663

    0 ambiguous rules, 0 incorrect examples, 0 overdrawn careers.
    """
  expect ended == CommandResult { stdout: "{expected}\n" }
}

test "a career ends by the date before it's moved to an earlier leave year" {
  ended = check(
    "the office is closed at weekends",
    "2025-06-02 receives 2 days to use through 2028-01-02",
    starts: "2025-01-01 works 40 hours a week",
  )
  expected = """
    Ann, 2025-01-01 to 2029-01-01, in days

      Leave year from  By the rules  By payroll  Shortfall  Accumulated
      2025-01-01                 22      21.995      0.005        0.005
      2026-01-01                 20      19.995      0.005         0.01
      2027-01-01                 20      19.995      0.005        0.015
      2028-01-01                 20      19.995      0.005         0.02

      On 2029-01-01  Earned  Taken  Expired  Remaining
      By the rules       82      0        2         80
      By payroll      81.98      0        2      79.98

      Starts losing leave on 2028-01-03.
      Take by     Or lose it to    By the rules  By payroll
      2027-12-31  its expiry date             2           2

    0 ambiguous rules, 0 incorrect examples, 0 overdrawn careers.
    """
  expect ended == CommandResult { stdout: "{expected}\n" }
}

test "a row that's due after a leaver's last day isn't listed, and the weekend rule can repeat" {
  rules = """
    the office is closed at weekends
    leave lasts 7 months
    The office is closed at weekends
    """
  events = """
    2026-05-02 takes 1 day
    2026-11-14 leaves
    """
  ended = check(rules, events)
  expected = """
    Ann, 2026-01-01 to 2026-11-14, in days

      Leave year from  By the rules  By payroll  Shortfall  Accumulated
      2026-01-01           ~17.4444       17.44    ~0.0044      ~0.0044

      On 2026-11-14    Earned  Taken  Expired  Remaining
      By the rules   ~17.4444      1        4   ~12.4444
      By payroll        17.44      1  ~3.9988   ~12.4413

      Starts losing leave on 2026-09-01.
      Take by     Or lose it to    By the rules  By payroll
      2026-08-31  its expiry date       ~0.6667     ~0.6663
      2026-09-28  its expiry date       ~1.6667     ~1.6663
      2026-10-30  its expiry date       ~1.6667     ~1.6663

    0 ambiguous rules, 0 incorrect examples, 0 overdrawn careers.
    """
  expect ended == CommandResult { stdout: "{expected}\n" }
}

test "a row gets its Friday if another, which keeps its Sunday, spends its leave" {
  rules = """
    carry over at most 0 days
    the office is closed at weekends
    """
  events = """
    2028-12-30 receives 1 day to use through 2028-12-31
    career Bo
    2033-01-01 works 40 hours a week
    """
  ended = check(rules, events, starts: "2028-01-01 works 40 hours a week")
  expected = """
    Ann, 2028-01-01 to 2030-01-01, in days

      Leave year from  By the rules  By payroll  Shortfall  Accumulated
      2028-01-01                 21      20.995      0.005        0.005
      2029-01-01                 20      19.995      0.005         0.01

      On 2030-01-01  Earned  Taken  Expired  Remaining
      By the rules       41      0       41          0
      By payroll      40.99      0    40.99          0

      Starts losing leave on 2029-01-01.
      Take by              Or lose it to        By the rules  By payroll
      2028-12-29           its expiry date                 1           1
      2028-12-31 (Sunday)  the carryover limit            20      19.995
      2029-12-31           the carryover limit            20      19.995

    Bo, 2033-01-01 to 2035-01-01, in days

      Leave year from  By the rules  By payroll  Shortfall  Accumulated
      2033-01-01                 20      19.995      0.005        0.005
      2034-01-01                 20      19.995      0.005         0.01

      On 2035-01-01  Earned  Taken  Expired  Remaining
      By the rules       40      0       40          0
      By payroll      39.99      0    39.99          0

      Starts losing leave on 2034-01-01.
      Take by                Or lose it to        By the rules  By payroll
      2033-12-31 (Saturday)  the carryover limit            20      19.995
      2034-12-31 (Sunday)    the carryover limit            20      19.995

    0 ambiguous rules, 0 incorrect examples, 0 overdrawn careers.
    """
  expect ended == CommandResult { stdout: "{expected}\n" }
}

test "a row that keeps its weekend date doesn't cost a later year's row its Friday" {
  rules = """
    carry over at most 10 days
    advance up to 10 days a year
    the office is closed at weekends
    """
  events = """
    2027-10-09 receives 1 day to use through 2027-10-10
    2027-11-01 takes 10 days
    """
  ended = check(rules, events, changed: "accrue yearly", starts: "2027-10-01 works 40 hours a week")
  expected = """
    Ann, 2027-10-01 to 2029-01-01, in days

      Leave year from  By the rules  By payroll  Shortfall  Accumulated
      2027-01-01            ~6.0411        6.04    ~0.0011      ~0.0011
      2028-01-01                 20          20          0      ~0.0011

      On 2029-01-01    Earned  Taken  Expired  Remaining
      By the rules   ~26.0411     10  ~6.0411         10
      By payroll        26.04     10     6.04         10

      Starts losing leave on 2027-10-11.
      Take by              Or lose it to        By the rules  By payroll
      2027-10-10 (Sunday)  its expiry date                 1           1
      2028-12-29           the carryover limit       ~5.0411        5.04

      Advanced on  By the rules   Repaid on  By payroll   Repaid on
      2027-11-01             10  2028-12-31          10  2028-12-31

    0 ambiguous rules, 0 incorrect examples, 0 overdrawn careers.
    """
  expect ended == CommandResult { stdout: "{expected}\n" }
}

test "a row keeps its weekend date if the year's room is too small, or the career starts then" {
  rules = """
    advance up to 5 days a year
    the office is closed at weekends
    """
  events = """
    2027-06-05 receives 9 days to use through 2027-06-06
    2027-06-12 receives 1 day to use through 2027-06-13
    career Bo
    2027-06-05 works 40 hours a week
    2027-06-05 receives 1 day to use through 2027-06-05
    """
  ended = check(rules, events, "--through 2027-06-30", starts: "2027-01-01 works 0 hours a week")
  expected = """
    Ann, 2027-01-01 to 2027-06-30, in days

      Leave year from  By the rules  By payroll  Shortfall  Accumulated
      2027-01-01                 10          10          0            0

      On 2027-06-30  Earned  Taken  Expired  Remaining
      By the rules       10      0       10          0
      By payroll         10      0       10          0

      Starts losing leave on 2027-06-07.
      Take by              Or lose it to    By the rules  By payroll
      2027-06-06 (Sunday)  its expiry date             9           9
      2027-06-11           its expiry date             1           1

    Bo, 2027-06-05 to 2027-06-30, in days

      Leave year from  By the rules  By payroll  Shortfall  Accumulated
      2027-01-01            ~2.4444     ~2.4438    ~0.0007      ~0.0007

      On 2027-06-30   Earned  Taken  Expired  Remaining
      By the rules   ~2.4444      0        1    ~1.4444
      By payroll     ~2.4438      0        1    ~1.4438

      Starts losing leave on 2027-06-06.
      Take by                Or lose it to    By the rules  By payroll
      2027-06-05 (Saturday)  its expiry date             1           1

    0 ambiguous rules, 0 incorrect examples, 0 overdrawn careers.
    """
  expect ended == CommandResult { stdout: "{expected}\n" }
}

test "a yearly grant's row gets its Friday only if what's owed leaves room to advance it" {
  rules = """
    advance up to 12 days at a time
    carry over at most 0 days
    the office is closed at weekends
    """
  events = """
    2028-08-07 takes 10 days
    2028-12-29 example: available 2 days
    career Bo
    2028-07-01 works 40 hours a week
    """
  ended = check(
    rules,
    events,
    "--through 2029-01-01",
    changed: "accrue yearly",
    starts: "2028-01-01 works 40 hours a week",
  )
  expected = """
    Ann, 2028-01-01 to 2029-01-01, in days

      Leave year from  By the rules  By payroll  Shortfall  Accumulated
      2028-01-01                 20          20          0            0

      On 2029-01-01  Earned  Taken  Expired  Remaining
      By the rules       20     10       10          0
      By payroll         20     10       10          0

      Starts losing leave on 2029-01-01.
      Take by              Or lose it to        By the rules  By payroll
      2028-12-31 (Sunday)  the carryover limit            10          10

      Advanced on  By the rules   Repaid on  By payroll   Repaid on
      2028-08-07             10  2028-12-31          10  2028-12-31

      Correct: line 12, available 2 days, as of 2028-12-29.

    Bo, 2028-07-01 to 2029-01-01, in days

      Leave year from  By the rules  By payroll  Shortfall  Accumulated
      2028-01-01           ~10.0546    ~10.0538    ~0.0009      ~0.0009

      On 2029-01-01    Earned  Taken   Expired  Remaining
      By the rules   ~10.0546      0  ~10.0546          0
      By payroll     ~10.0538      0  ~10.0538          0

      Starts losing leave on 2029-01-01.
      Take by     Or lose it to        By the rules  By payroll
      2028-12-29  the carryover limit      ~10.0547    ~10.0538

    0 ambiguous rules, 0 incorrect examples, 0 overdrawn careers.
    """
  expect ended == CommandResult { stdout: "{expected}\n" }
}
