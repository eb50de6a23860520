import ./account { Account, Totals }
import ./helpers { career_of, day, full_timer, policy_with }

fn others(lines: [Str]) -> List<Text> {
  find(lines.flat_map(line => rule.readings(1, line))).map(found => found.other.wording)
}

test "vague and conflicting lines are ambiguous" {
  vague = "carried leave expires on May 1"
  expect others([vague, vague]) == ["carried leave expires at the start of May 1"]
  expect others(["accrue monthly", "a day is 8 hours", "accrue yearly"]) == ["accrue yearly"]
  expect others(["promise 1 day a year", "promise 2 days a year after 0 years"]).size == 1
}

test "a repeated rule and a promise for longer service aren't" {
  expect others(["a day is 8 hours", "A day is 8.0 hours"]).is_empty()
  expect others(["promise 20 days a year", "promise 25 days a year after 5 years"]).is_empty()
}

test "lines that come to the same thing aren't" {
  (one, another) = each(
    ("carry over at most 5 days", "carry over at most 40 hours"),
    ("advance up to 5 days at a time", "advance up to 40 hours at a time"),
    ("promise 160 hours a year", "promise 20 days a year"),
    ("payroll rounds up to 0.5 days", "payroll rounds up to 4 hours"),
    (
      "accrue weekly from 2027-01-08, 52 times a year",
      "accrue weekly from 2027-01-01, 52 times a year",
    ),
    (
      "carried leave expires at the end of March 31",
      "carried leave expires at the start of April 1",
    ),
  )
  expect others(["a day is 8 hours", one, another]).is_empty()
}

test "but they are if another rule, or its other reading, sets them apart" {
  hours = "carry over at most 40 hours"
  expect others(["a day is 7.5 hours", "carry over at most 5 days", hours]) == [hours]
  expect others(["a day is 8 hours", "a day is 7 hours", "carry over at most 5 days", hours])
    == ["a day is 7 hours", hours]
  april = "carried leave expires at the start of April 1"
  march = "carried leave expires at the end of March 31"
  expect others(["the leave year starts on April 1", march, april]) == [april]
  years = ["the leave year starts on May 1", "the leave year starts on April 1"]
  expect others(years + [march, april]) == [years[1], april]
}

test "another reading is reported once, however it's worded" {
  expect others(["a day is 8 hours", "cap the balance at 5 days", "cap the balance at 40 hours"])
    == ["cap the balance at 5 days, losing the leave that expires soonest"]
}

test "two advance lines agree only if their forms and hours do" {
  (one, another) = each(
    ("advance up to 5 days at a time", "advance up to 5 days a year"),
    ("advance up to 0 days at a time", "advance up to 0 days a year"),
    ("advance up to 5 days a year", "advance up to 5 hours a year"),
    ("advance up to 20 days a year", "advance the rest of the leave year"),
  )
  expect others(["a day is 8 hours", one, one, another, another]) == [another]
  expect others(["a day is 8 hours", "advance up to 5 days", "advance up to 40 hours a year"])
    == ["advance up to 5 days at a time"]
}

// Here a line's meaning is what it does to a career, whatever `agree` says.
fn figures(rules: Str) -> List<Totals> {
  account = Account(policy_with(rules), career_of(full_timer), day("2030-01-01"), :payroll)
  day("2026-01-01").through(day("2030-01-01")).map(date => account.on(date))
}

fn expect_report_just_if_figures_differ(context: Str, lines: [Text]) {
  outcomes = lines.map(line => figures("{line}\n{context}"))
  for i, one in lines {
    for j, another in lines {
      is_reported = not others(context.lines() + [one[..], another[..]]).is_empty()
      expect (one, another, is_reported) == (one, another, outcomes[i] != outcomes[j])
    }
  }
}

test "two amounts are reported just if they change a career's figures" {
  form = each(
    "promise @ a year",
    "carry over at most @",
    "payroll rounds up to @",
    "cap the balance at @, losing the newest leave",
  )
  amounts = ["2 days", "2.0 days", "3 days", "2 hours", "15 hours", "16 hours"]
  expect_report_just_if_figures_differ(
    "a day is {each("8", "7.5")} hours",
    amounts.map(amount => form.replace("@", amount)),
  )
}

test "so are two schedules" {
  var lines: List<Text> = ["accrue yearly", "accrue monthly", "accrue twice a month"]
  for payday in ["2026-01-01", "2025-12-25", "2026-01-15", "2028-01-01"] {
    lines.push("accrue weekly from {payday}, on every payday")
    lines.push("accrue weekly from {payday}, 52 times a year")
    lines.push("accrue fortnightly from {payday}, 26 times a year")
  }

  expect_report_just_if_figures_differ("a day is 8 hours", lines)
}

test "so are two deadlines" {
  set_time_limit(120s)
  days = ["February 27", "February 28", "February 29", "March 1", "December 31", "January 1"]
  lines = days.flat_map(date => {
    ["start", "end"].map(edge => "carried leave expires at the {edge} of {date}")
  })

  expect_report_just_if_figures_differ("the leave year starts on {each(days)}", lines)
}
