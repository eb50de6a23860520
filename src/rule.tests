import ./helpers { day, number }

fn rules(text: Str) -> List<Rule> { readings(1, text).map(reading => reading.rule) }

fn days(size: Str) -> Amount { Amount { size: number(size), unit: :days } }

test "a precise line has one reading" {
  expect rules("Promise 20 days a year") == [:promise(days("20"), 0)]
  expect rules("promise 22.5 days a year, after 1 year") == [:promise(days("22.5"), 1)]
  expect rules("accrue  twice a month") == [:schedule(:twice_monthly)]
  expect rules("payroll rounds half even to 0.5 days") == [:rounding(:half_even, days("0.5"))]
  for sample in samples { expect rules(sample).size == 1 }
}

test "a vague line has each of its readings" {
  march = MonthDay { month: 3, day: 31 }
  expect rules("carried leave expires on March 31")
    == [:deadline(march, :end_of_day), :deadline(march, :start_of_day)]
  expect rules("cap the balance at 30 days")
    == [:cap(days("30"), :newest), :cap(days("30"), :soonest_expiring)]
  expect rules("payroll rounds to 1 day")
    == Rounding.all.map(mode => Rule.rounding(mode, days("1")))
  expect rules("advance up to 5 days")
    == rules("advance up to 5 days at a time") + rules("advance up to 5 days a year")
  cycle = each(Cycle.all)
  expect rules("accrue {cycle.name} from 2027-01-08")
    == [false, true].map(skips => Rule.schedule(:cycle(cycle, day("2027-01-08"), skips)))
}

// Each bit says whether a letter is a capital.
fn typed(text: Str, capitals: u64) -> Text {
  List
    .filled_by(text.size, at => {
      letter = text[at..at + 1]
      if (capitals >> at) & 1 == 1 { letter.upper_ascii() } else { letter.lower_ascii() }
    })
    .join("")
}

test "a reading can be pasted into the handbook, however its line was typed" (capitals: u64) {
  date = "{each(time.month_names)} 28"
  (start, end) = ("carried leave expires at the start of", "carried leave expires at the end of")
  cases: List<(Text, List<Text>)> = [
    ("the leave year starts on", ["the leave year starts on {date}"]),
    (start, ["{start} {date}"]),
    (end, ["{end} {date}"]),
    ("carried leave expires on", ["{end} {date}", "{start} {date}"]),
  ]
  for (line, expected) in cases {
    found = readings(1, "{typed(line, capitals)} {typed(date, capitals)}")
    expect found.map(reading => reading.wording) == expected
    for reading in found {
      expect readings(1, reading.wording) == [Reading { ..reading, is_vague: false }]
    }
  }
}

test "a line that isn't understood says what was expected" {
  expect rules("carry 5 days") fails Mistake {
    message: "expected a rule such as 'carry over at most 5 days'",
    ..,
  }

  expect rules("the office is closed on Mondays") fails Mistake {
    message: "expected a rule such as 'the office is closed at weekends'",
    ..,
  }

  expect rules(
    each("the leave year begins in May", "the year starts on May 1", "the")
  ) fails Mistake { message: "expected a rule such as 'the leave year starts on April 1'", .. }

  expect rules("promise 4 weeks a year") fails Mistake {
    message: "'weeks' should be days or hours",
    ..,
  }

  expect rules(
    each(
      "be generous",
      "promise 1,5 days a year",
      "a day is 0 hours",
      "payroll rounds to 0 hours",
      "leave lasts 0 months",
      "advance up to 5 days a month",
      "advance up to 5 weeks",
      "promise 1 day a year after -1 years",
      "accrue weekly from 2027-01-08, 26 times a year",
      "the leave year starts on April 31",
    )
  ) fails Mistake { .. }
}
