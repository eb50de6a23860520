import ./helpers { day }

test "a yearly day is found on either side of a date" {
  april = MonthDay { month: 4, day: 6 }
  expect april.on_or_before(day("2026-04-06")) == day("2026-04-06")
  expect april.on_or_before(day("2026-04-05")) == day("2025-04-06")
  expect april.on_or_after(day("2026-04-06")) == day("2026-04-06")
  expect april.after(day("2026-04-06")) == day("2027-04-06")
}

test "February 29 is the end of February in any year" {
  end = MonthDay.parse("february", "29") else panic("leap years have it")
  expect end.after(day("2027-01-01")) == day("2027-02-28")
  expect end.after(day("2028-01-01")) == day("2028-02-29")
  expect MonthDay.parse("February", "30") is none
}

test "dates near the calendar's ends are refused" {
  expect parse_date(each("0999-12-31", "9001-01-01", "2026-02-29")) is none
}

test "a weekend's Friday can be in the year before" {
  expect weekday_on_or_before(day(each("2027-12-31", "2028-01-01", "2028-01-02")))
    == day("2027-12-31")
  expect weekday_on_or_before(day("2028-01-03")) == day("2028-01-03")
}
