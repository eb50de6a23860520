// How far a career is followed.
import server/scenarios { CommandResult }
import /src/helpers { full_timer }
import ./command { check }

with scenarios

test "a career is followed as far as asked, but to its last line at least" {
  cap = "cap the balance at 100 days, losing the newest leave"
  expect check(cap, options: "--through 2028-01-01").stdout
    .contains("No leave is lost by 2028-01-01.")
  expect check(cap, options: "--through 2032-01-01").stdout
    .contains("Starts losing leave on 2031-01-31.")
  expect check(cap) == check(cap, options: "--through 2032-01-01")
  expect check(cap, options: "--through 2020-01-01").stdout.contains("2026-01-01 to 2026-01-01")
  expect check(cap, options: "--through 9999-01-01").exit_code == 2
}

test "with --through, a career isn't followed to its first loss" {
  ended = check("leave lasts 36 months", options: "--through 2027-06-30")
  expected = """
    Ann, 2026-01-01 to 2027-06-30, in days

      Leave year from  By the rules  By payroll  Shortfall  Accumulated
      2026-01-01                 20      19.995      0.005        0.005
      2027-01-01                 10      9.9975     0.0025       0.0075

      On 2027-06-30   Earned  Taken  Expired  Remaining
      By the rules        30      0        0         30
      By payroll     29.9925      0        0    29.9925

      No leave is lost by 2027-06-30.

    0 ambiguous rules, 0 incorrect examples, 0 overdrawn careers.
    """
  expect ended == CommandResult { stdout: "{expected}\n" }
}

test "a career that has no row yet is followed to its first loss" {
  ended = check("leave lasts 36 months")
  expected = """
    Ann, 2026-01-01 to 2030-01-01, in days

      Leave year from  By the rules  By payroll  Shortfall  Accumulated
      2026-01-01                 20      19.995      0.005        0.005
      2027-01-01                 20      19.995      0.005         0.01
      2028-01-01                 20      19.995      0.005        0.015
      2029-01-01                 20      19.995      0.005         0.02

      On 2030-01-01  Earned  Taken  Expired  Remaining
      By the rules       80      0       20         60
      By payroll      79.98      0   19.995     59.985

      Starts losing leave on 2029-02-01.
      Take by     Or lose it to    By the rules  By payroll
      2029-01-31  its expiry date       ~1.6667     ~1.6663
      2029-02-28  its expiry date       ~1.6667     ~1.6663
      2029-03-31  its expiry date       ~1.6667     ~1.6663
      2029-04-30  its expiry date       ~1.6667     ~1.6663
      2029-05-31  its expiry date       ~1.6667     ~1.6663
      2029-06-30  its expiry date       ~1.6667     ~1.6663
      2029-07-31  its expiry date       ~1.6667     ~1.6663
      2029-08-31  its expiry date       ~1.6667     ~1.6663
      2029-09-30  its expiry date       ~1.6667     ~1.6663
      2029-10-31  its expiry date       ~1.6667     ~1.6663
      2029-11-30  its expiry date       ~1.6667     ~1.6663
      2029-12-31  its expiry date       ~1.6667     ~1.6663

    0 ambiguous rules, 0 incorrect examples, 0 overdrawn careers.
    """
  expect ended == CommandResult { stdout: "{expected}\n" }
}

test "a career that starts to earn late is followed until a deadline reaches its leave" {
  rules = "promise 20 days a year after 10 years\ncarried leave expires at the end of March 31"
  output = check(rules, changed: "promise 0 days a year").stdout
  expect output.starts_with("Ann, 2026-01-01 to 2038-01-01,")
  expect output.contains("Starts losing leave on 2037-04-01.")
}

test "an award is followed to its own date, unless that's over 50 leave years on" {
  events = """
    2026-09-14 receives 2 days to use through 2030-12-31
    career Bo
    {full_timer}
    2026-09-14 receives 2 days to use through 2078-01-01
    """
  ended = check(events: events)
  expected = """
    Ann, 2026-01-01 to 2031-01-01, in days

      Leave year from  By the rules  By payroll  Shortfall  Accumulated
      2026-01-01                 22      21.995      0.005        0.005
      2027-01-01                 20      19.995      0.005         0.01
      2028-01-01                 20      19.995      0.005        0.015
      2029-01-01                 20      19.995      0.005         0.02
      2030-01-01                 20      19.995      0.005        0.025

      On 2031-01-01   Earned  Taken  Expired  Remaining
      By the rules       102      0        2        100
      By payroll     101.975      0        2     99.975

      Starts losing leave on 2031-01-01.
      Take by     Or lose it to    By the rules  By payroll
      2030-12-31  its expiry date             2           2

    Bo, 2026-01-01 to 2028-01-01, in days

      Leave year from  By the rules  By payroll  Shortfall  Accumulated
      2026-01-01                 22      21.995      0.005        0.005
      2027-01-01                 20      19.995      0.005         0.01

      On 2028-01-01  Earned  Taken  Expired  Remaining
      By the rules       42      0        0         42
      By payroll      41.99      0        0      41.99

      No leave is lost by 2028-01-01.

    0 ambiguous rules, 0 incorrect examples, 0 overdrawn careers.
    """
  expect ended == CommandResult { stdout: "{expected}\n" }
}

test "each career's end is settled separately" {
  others = """
    career Bo
    2026-01-01 works 0 hours a week
    career Cy
    {full_timer}
    2026-06-30 leaves
    career Di
    {full_timer}
    2026-01-01 receives 23 days
    """
  ended = check("cap the balance at 58 days, losing the newest leave", others)
  expected = """
    Ann, 2026-01-01 to 2029-01-01, in days

      Leave year from  By the rules  By payroll  Shortfall  Accumulated
      2026-01-01                 20      19.995      0.005        0.005
      2027-01-01                 20      19.995      0.005         0.01
      2028-01-01                 20      19.995      0.005        0.015

      On 2029-01-01  Earned  Taken  Expired  Remaining
      By the rules       60      0        2         58
      By payroll     59.985      0    1.985         58

      Starts losing leave on 2028-11-30.
      Take by     Or lose it to  By the rules  By payroll
      2028-11-30  the cap             ~0.3334     ~0.3188
      2028-12-31  the cap             ~1.6667     ~1.6663

    Bo, 2026-01-01 to 2028-01-01, in days

      Leave year from  By the rules  By payroll  Shortfall  Accumulated
      2026-01-01                  0           0          0            0
      2027-01-01                  0           0          0            0

      On 2028-01-01  Earned  Taken  Expired  Remaining
      By the rules        0      0        0          0
      By payroll          0      0        0          0

      No leave is lost by 2028-01-01.

    Cy, 2026-01-01 to 2026-06-30, in days

      Leave year from  By the rules  By payroll  Shortfall  Accumulated
      2026-01-01                 10      9.9975     0.0025       0.0025

      On 2026-06-30  Earned  Taken  Expired  Remaining
      By the rules       10      0        0         10
      By payroll     9.9975      0        0     9.9975

      No leave is lost by 2026-06-30.

    Di, 2026-01-01 to 2028-01-01, in days

      Leave year from  By the rules  By payroll  Shortfall  Accumulated
      2026-01-01                 43      42.995      0.005        0.005
      2027-01-01                 20      19.995      0.005         0.01

      On 2028-01-01  Earned  Taken  Expired  Remaining
      By the rules       63      0        5         58
      By payroll      62.99      0     4.99         58

      Starts losing leave on 2027-10-31.
      Take by     Or lose it to  By the rules  By payroll
      2027-10-31  the cap             ~1.6667      1.6575
      2027-11-30  the cap             ~1.6667     ~1.6663
      2027-12-31  the cap             ~1.6667     ~1.6663

    0 ambiguous rules, 0 incorrect examples, 0 overdrawn careers.
    """
  expect ended == CommandResult { stdout: "{expected}\n" }
}

test "a leaver keeps the balance of their last day" {
  output = check("carry over at most 0 days", "2026-12-31 leaves", "--through 2030-01-01").stdout
  expect output.contains("No leave is lost by 2026-12-31.")
}

test "a leaver's last installment is dated by their last day, even in a new leave year" {
  output = check("leave lasts 1 month", "2027-01-01 leaves", "--grants").stdout
  expect output.contains("2027-01-01            ~0.0538     ~0.0538")
  expect output.contains("2027-01-01  2027-02-01")
}
