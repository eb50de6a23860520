// The "Take by" rows, in an office that's open every day.
import server/scenarios { CommandResult }
import ./command { check }

with scenarios

test "leave that has to be taken by the --through date is listed" {
  output = check("carry over at most 5 days", options: "--through 2026-12-31").stdout
  expect output.contains("2026-12-31  the carryover limit            15      14.995\n")
  expect output.contains("Starts losing leave on 2027-01-01.")
  expect output.contains("By the rules       20      0        0         20\n")
}

test "leave to take is rounded up, so that no sliver of it is lost" {
  cap = "cap the balance at 22 days, losing the newest leave"
  through = "--through 2027-03-01"
  expect check(cap, options: through).stdout
    .contains("2027-02-28  the cap             ~1.3334      1.3275\n")
  expect check(cap, "2027-02-28 takes 1.3334 days", through).stdout.contains("No leave is lost")
  expect check(cap, "2027-02-28 takes 1.3333 days", through).stdout
    .contains("2027-02-28  the cap             ~0.0001           0\n")
}

// The 10 days that the cap's rows ask for come out of 2026's 24, so only 14 are left to expire.
test "a row leaves out the leave that the rows above it spend" {
  rules = """
    cap the balance at 20 days, losing the newest leave
    carried leave expires at the end of March 31
    """
  ended = check(rules, options: "--through 2027-04-01", changed: "promise 24 days a year")
  expected = """
    Take by     Or lose it to    By the rules  By payroll
      2026-11-30  the cap                     2           2
      2026-12-31  the cap                     2           2
      2027-01-31  the cap                     2           2
      2027-02-28  the cap                     2           2
      2027-03-31  the cap                     2           2
      2027-03-31  its expiry date            14          14
    """
  expect ended.stdout.contains("{expected}\n\n")
}

// The first three rows borrow 0.0002 days in all, so April can't borrow the whole 5, and June's
// installment has that much less to repay.
test "a row covers what's lost because the rounded-up rows above it used the year's room" {
  rules = "advance up to 5 days a year\ncap the balance at 0 days, losing the newest leave"
  ended = check(rules, "2026-04-06 takes 5 days", "--through 2026-07-31")
  expected = """
    Take by     Or lose it to  By the rules  By payroll
      2026-01-31  the cap             ~1.6667     ~1.6663
      2026-02-28  the cap             ~1.6667     ~1.6663
      2026-03-31  the cap             ~1.6667     ~1.6663
      2026-06-30  the cap              0.0001           0
      2026-07-31  the cap             ~1.6667     ~1.6652
    """
  expect ended.stdout.contains("{expected}\n\n")
}

test "a holiday is charged whole on its date, so one that passes a deadline takes two lines" {
  events = """
    2027-12-30 takes 15 days
    career Bo
    2027-01-01 works 40 hours a week
    2027-12-30 takes 2 days
    2028-01-03 takes 3 days
    """
  ended = check(
    "carry over at most 5 days",
    events,
    "--through 2028-01-31",
    starts: "2027-01-01 works 40 hours a week",
  )
  expected = """
    Ann, 2027-01-01 to 2028-01-31, in days

      Leave year from  By the rules  By payroll  Shortfall  Accumulated
      2027-01-01                 20      19.995      0.005        0.005
      2028-01-01            ~1.6667     ~1.6663    ~0.0004      ~0.0054

      On 2028-01-31    Earned  Taken  Expired  Remaining
      By the rules   ~21.6667     15        0    ~6.6667
      By payroll     ~21.6613     15        0    ~6.6613

      No leave is lost by 2028-01-31.

    Bo, 2027-01-01 to 2028-01-31, in days

      Leave year from  By the rules  By payroll  Shortfall  Accumulated
      2027-01-01                 20      19.995      0.005        0.005
      2028-01-01            ~1.6667     ~1.6663    ~0.0004      ~0.0054

      On 2028-01-31    Earned  Taken  Expired  Remaining
      By the rules   ~21.6667      5       13    ~3.6667
      By payroll     ~21.6613      5   12.995    ~3.6663

      Starts losing leave on 2028-01-01.
      Take by     Or lose it to        By the rules  By payroll
      2027-12-31  the carryover limit            13      12.995

    0 ambiguous rules, 0 incorrect examples, 0 overdrawn careers.
    """
  expect ended == CommandResult { stdout: "{expected}\n" }
}
