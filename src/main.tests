// Tries the command's report as a whole, and how it reads its input. The cases for each kind of
// rule are in cases/.
import server/scenarios { CommandResult }
import ./cases/command { check, run_leave }
import ./helpers { basic_rules }

with scenarios

test "a report gives the shortfalls, the totals and the last dates" {
  rules = "carry over at most 5 days\ncarried leave expires at the end of March 31"
  ended = check(rules, "2026-10-05 takes 12 days")
  expected = """
    Ann, 2026-01-01 to 2028-01-01, in days

      Leave year from  By the rules  By payroll  Shortfall  Accumulated
      2026-01-01                 20      19.995      0.005        0.005
      2027-01-01                 20      19.995      0.005         0.01

      On 2028-01-01  Earned  Taken  Expired  Remaining
      By the rules       40     12       23          5
      By payroll      39.99     12    22.99          5

      Starts losing leave on 2027-01-01.
      Take by     Or lose it to        By the rules  By payroll
      2026-12-31  the carryover limit             3       2.995
      2027-03-31  its expiry date                 5           5
      2027-12-31  the carryover limit            15      14.995

    0 ambiguous rules, 0 incorrect examples, 0 overdrawn careers.
    """
  expect ended == CommandResult { stdout: "{expected}\n" }
}

test "each career is reported as it would be alone" {
  (rules, bo) = ("carry over at most 5 days", "career Bo\n2027-03-01 works 30 hours a week")
  (both, first) = (check(rules, bo).stdout, check(rules).stdout)
  second = run_leave("-", "{basic_rules}\n{rules}\n{bo}").stdout
  expect second.contains("Starts losing leave on 2028-01-01.")
  expect both == "{first.cut_text("0 ambiguous rules").0}{second}"
}

test "a comment doesn't hide the line after a pasted line break" {
  ended = check(
    "# Section 7\rcarry over at most 5 days",
    "2026-08-03 takes 1 day  # In summer\u{2028}2026-12-31 example: earned 99 days",
  )
  expect ended.stdout.contains("Starts losing leave on 2027-01-01.")
  expect ended.exit_code == 1 and ended.stdout.contains("INCORRECT: line 11,")
}

test "a page break ends a comment, and counts in line numbers" {
  ended = check(
    changed: "accrue monthly  # section 7\u{c}carry over at most 5 days",
    starts: "2028-01-01 works 40 hours a week  # page 2\u{c}2029-01-01 example: remaining 20 days",
  )
  expected = """
    Ann, 2028-01-01 to 2031-01-01, in days

      Leave year from  By the rules  By payroll  Shortfall  Accumulated
      2028-01-01                 20      19.995      0.005        0.005
      2029-01-01                 20      19.995      0.005         0.01
      2030-01-01                 20      19.995      0.005        0.015

      On 2031-01-01  Earned  Taken  Expired  Remaining
      By the rules       60      0       55          5
      By payroll     59.985      0   54.985          5

      Starts losing leave on 2029-01-01.
      Take by     Or lose it to        By the rules  By payroll
      2028-12-31  the carryover limit            15      14.995
      2029-12-31  the carryover limit            20      19.995
      2030-12-31  the carryover limit            20      19.995

      INCORRECT: line 9, remaining 20 days, as of 2029-01-01.
        The rules give 5, and payroll gives 5.

    0 ambiguous rules, 1 incorrect example, 0 overdrawn careers.
    """
  expect ended == CommandResult { exit_code: 1, stdout: "{expected}\n" }
}

test "input that can't be used ends with 2" {
  expect check("leave lasts forever") == CommandResult {
    exit_code: 2,
    stderr: "leave: line 6: expected a rule such as 'leave lasts 18 months'\n",
  }

  expect run_leave("-") == CommandResult {
    exit_code: 2,
    stderr: "leave: the handbook needs a rule such as 'promise 20 days a year'\n",
  }

  expect run_leave("x")
    == CommandResult { exit_code: 2, stderr: "leave: x: no such file or folder\n" }
  expect run_leave("-", [0xff]).stderr.contains("UTF-8")
}

test "the office can't be closed on other days" {
  expect check("the office is closed on Mondays") == CommandResult {
    exit_code: 2,
    stderr: "leave: line 6: expected a rule such as 'the office is closed at weekends'\n",
  }
}

test "available leave isn't counted since a date" {
  example = "2026-06-30 example: available 20 days since 2026-01-01"
  expect check("advance the rest of the leave year", example) == CommandResult {
    exit_code: 2,
    stderr: "leave: line 9: available leave isn't counted since a date\n",
  }
}

test "an event after a leaver's last day is refused by its own line" {
  events = """
    2027-07-01 takes 1 day
    2027-06-30 leaves
    """
  ended = check(events: events, starts: "2027-01-01 works 40 hours a week")
  expect ended
    == CommandResult { exit_code: 2, stderr: "leave: line 8: this career ended on 2027-06-30\n" }
}
