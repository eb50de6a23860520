import ./helpers { career_of, day, full_timer, policy_with }
import ./notation { decimal }

// Describes each payday as its date, and each stint as its share of the period, weekly hours and
// yearly hours.
fn described(rules: Str, lines: Str, last_day: Str) -> List<Text> {
  events(policy_with(rules), career_of(lines), day(last_day)).filter_map(event => {
    :payday(period, _, _) = event.action else return none
    parts = period.stints.map(stint => {
      days = time.days_between(stint.start, stint.end)
      "{days}/{period.days} {decimal(stint.weekly)} {decimal(stint.yearly)}"
    })

    some("{event.date}: {parts.join(", ")}")
  })
}

test "a period is split where the career starts, changes hours and ends" {
  lines = "2026-01-22 works 40 hours a week\n2026-02-08 works 20 hours a week\n2026-03-05 leaves"
  expect described("", lines, "2026-03-05") == [
    "2026-01-31: 10/31 40 160",
    "2026-02-28: 7/28 40 160, 21/28 20 160",
    "2026-03-05: 5/31 20 160",
  ]
}

test "a higher promise starts on the anniversary" {
  rules = "accrue yearly\nthe leave year starts on April 1\npromise 25 days a year after 1 year"
  expect described(rules, full_timer, "2027-06-01")
    == ["2026-03-31: 90/365 40 160", "2027-03-31: 275/365 40 160, 90/365 40 200"]
}

test "twice a month is the 15th and the last day" {
  expect described("accrue twice a month", full_timer, "2026-02-14")
    == ["2026-01-15: 15/15 40 160", "2026-01-31: 16/16 40 160"]
}

test "a year's extra payday earns only if the rule says so" {
  (words, count) = each(
    ("fortnightly from 2027-01-14, on every payday", 27),
    ("fortnightly from 2027-01-14, 26 times a year", 26),
    ("fortnightly from 2026-01-14, 26 times a year", 26),
    ("weekly from 2026-01-01, on every payday", 53),
    ("weekly from 2026-01-01, 52 times a year", 52),
  )
  expect described("accrue {words}", full_timer, "2026-12-31").size == count
}
