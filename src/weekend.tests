// Compares the reports of an office that's closed at weekends with those of one that's open.
import ./handbook
import ./helpers { career_of, day, full_timer, policy_with }
import ./horizon
import ./officer { Booking, Column, Result, following, reviewed, table_rows }
import ./report
import ./review { Review }
import ./samples { Borrowing, Deed, Offset, Pay, Sample, Step, Terms, shifted }

const closed = "the office is closed at weekends"

fn dates_given(rules: Str, events: Str, through: Str) -> List<Text> {
  (_, advised) = horizon.follow(policy_with("{closed}\n{rules}"), career_of(events), day(through))
  advised.rows.map(row => "{row.take_by()}")
}

test "leave that's granted on the Sunday when it's due needs leave or room on the Friday" {
  (rule, event, expected) = each(
    ("", "", "2028-12-31"),
    ("", "2028-06-01 receives 5 days", "2028-12-31"),
    ("advance up to 14 days at a time", "", "2028-12-31"),
    ("advance up to 15 days at a time", "", "2028-12-29"),
    ("advance up to 15 days a year", "", "2028-12-29"),
    ("advance the rest of the leave year", "", "2028-12-29"),
  )
  rules = "accrue yearly\ncarry over at most 5 days\n{rule}"
  expect dates_given(rules, "2028-01-01 works 40 hours a week\n{event}", "2029-01-01")
    == ["{expected}"]
}

test "other leave can't stand in for an award that lasts just the weekend" {
  events = "{full_timer}\n2026-06-06 receives 1 day to use through 2026-06-07"
  expect dates_given("", events, "2026-12-31") == ["2026-06-07"]
}

test "no date is before the career's start" {
  events = "2026-06-06 works 40 hours a week\n2026-06-06 receives 1 day to use through 2026-06-07"
  expect dates_given("advance up to 5 days at a time", events, "2026-12-31") == ["2026-06-07"]
}

test "of two rows that compete for a Friday's leave, the one that fits gets it" {
  rules = "accrue yearly\ncarry over at most 5 days\ncap the balance at"
  events = "2028-01-01 works 40 hours a week\n2028-01-01 receives 5 days"
  expect dates_given("{rules} 22 days", events, "2029-01-01") == ["2028-12-29", "2028-12-31"]
  expect dates_given("{rules} 8 days", events, "2029-01-01") == ["2028-12-31", "2028-12-29"]
}

test "a row that keeps its date leaves the year's room to a later one" {
  events = """
    2026-01-01 works 0 hours a week
    2026-06-06 receives 9 days to use through 2026-06-07
    2026-06-13 receives 1 day to use through 2026-06-14
    """
  expect dates_given("advance up to 5 days a year", events, "2026-12-31")
    == ["2026-06-07", "2026-06-12"]
}

// On the Friday she'd spend leave that never expires, and be left with more of the award.
test "a Friday isn't given if it would cost an award, even after the report's end" {
  cap = "cap the balance at 9 days, losing the newest leave"
  events = """
    {full_timer}
    2026-06-01 works 0 hours a week
    2026-06-06 receives 2 days to use through {each("2026-06-17", "2040-06-13")}
    """
  through = each("2026-06-06", "2041-01-01")
  expect dates_given(cap, events, through)[0] == "2026-06-06"
  expect dates_given(cap, "{events}\n2026-06-08 takes 2 days", through) == ["2026-06-05"]
}

test "a Friday isn't given if it would take an absence's room, and so cost leave years later" {
  rules = "advance up to 5 days a year\ncap the balance at 150 days, losing the newest leave"
  events = "{full_timer}\n2026-01-03 receives 153 days\n2026-01-05 takes"
  through = each("2026-01-05", "2041-01-01")
  expect dates_given(rules, "{events} 155 days", through)[0] == "2026-01-03"
  expect dates_given(rules, "{events} 152 days", through)[0] == "2026-01-02"
}

// Taking both rows on the Friday would work, but a report that ends on the Saturday has just one.
test "a Saturday's row doesn't count on the Sunday's being taken early" {
  events = """
    {full_timer}
    2026-01-01 receives 3 days to use through 2026-01-04
    2026-01-03 receives 1 day to use through 2026-01-03
    """
  rule = "advance up to 5 days at a time"
  expect dates_given(rule, events, "2026-01-03") == ["2026-01-03"]
  expect dates_given(rule, events, "2026-01-04") == ["2026-01-03", "2026-01-02"]
}

// The first Friday spends the later award, and only the second Friday would use up the earlier one.
test "a row doesn't count on the Friday of one that a shorter report doesn't list" {
  events = """
    2026-06-01 works 0 hours a week
    2026-06-01 receives 2 days to use through 2026-06-14
    2026-06-06 receives 2 days to use through 2026-06-12
    """
  expect dates_given("cap the balance at 2 days", events, "2026-06-12") == ["2026-06-06"]
  expect dates_given("cap the balance at 2 days", events, "2026-06-14")
    == ["2026-06-06", "2026-06-12"]
}

test "an installment that expires the day before an older award keeps its Sunday in any report" {
  rules = "accrue yearly\nleave lasts 6 months\ncap the balance at 20 days"
  events = "2028-01-01 works 40 hours a week\n2028-01-01 receives 20 days to use through 2029-07-01"
  expect dates_given(rules, events, each("2029-06-30", "2029-07-01"))[0] == "2028-12-31"
}

// January 25's Friday costs leave on February 8, and that row's would use the next three's room.
test "a row doesn't get back a Friday whose room a longer report gives to later rows" {
  set_time_limit(120s)
  rules = """
    promise 156 hours a year
    payroll rounds up to 2 hours
    accrue weekly from 2026-01-25, on every payday
    the leave year starts on January 31
    cap the balance at 2 hours, losing the newest leave
    advance up to 8 hours a year
    """
  events = """
    2026-01-23 works 40 hours a week
    2026-01-23 receives 8 hours to use through 2026-02-02
    2026-01-25 receives 8 hours to use through 2026-03-02
    2026-01-26 takes 11 hours
    2026-01-31 receives 5 hours to use through 2026-02-07
    """
  expect dates_given(rules, events, each("2026-02-08", "2026-04-08"))[..3]
    == ["2026-01-23", "2026-01-25", "2026-02-08"]
}

test "a Saturday's row doesn't get the leave that a longer report gives to the Sunday's" {
  rules = "carry over at most 0 days\ncap the balance at 3 days"
  events = """
    2028-12-01 works 0 hours a week
    2028-12-01 receives 3 days
    2028-12-30 receives 3 days to use through 2029-01-31
    """
  expect dates_given(rules, events, "2028-12-30") == ["2028-12-30"]
  expect dates_given(rules, events, "2028-12-31") == ["2028-12-30", "2028-12-29"]
}

test "one row gets its Friday back though another's would cost leave years later" {
  rules = """
    accrue yearly
    carry over at most 10 days
    advance up to 10 days a year
    cap the balance at 16 days
    """
  events = """
    2027-10-01 works 40 hours a week
    2027-10-09 receives 1 day to use through 2027-10-10
    2027-11-01 takes 10 days
    2029-01-01 works 0 hours a week
    2029-06-02 receives 7 days to use through 2040-06-13
    """
  expect dates_given(rules, events, "2029-06-30") == ["2027-10-10", "2028-12-29", "2029-06-02"]
}

fn closed_review(sample: Sample, through: Date) -> Review {
  Review(handbook.parse("{closed}\n{sample.text()}"), through)
}

fn closed_report(sample: Sample) -> Text {
  report.write(closed_review(sample, sample.last_day()), true)
}

fn without_rows(text: Str) -> Text {
  (above, below) = text.cut_text("\n  Take by")
  "{above}{(below else "").cut_text("\n\n").1 else ""}"
}

fn on_weekday(row: [Text]) -> List<Text> {
  var date = day(row[0])
  while time.days_between(day("2000-01-01"), date) % 7 < 2 { date = shifted(date, -1) }
  ["{date}"] + copy row[1..]
}

// Checks that a row names its day just if that's at a weekend, and leaves the name out.
fn unmarked(row: [Text]) -> List<Text> {
  marks: List<Text> = match time.days_between(day("2000-01-01"), day(row[0])) % 7 {
    0 => ["(Saturday)"]
    1 => ["(Sunday)"]
    else => []
  }

  expect row[1..].first_items(marks.size) == marks
  [row[0]] + copy row[1 + marks.size..]
}

fn taking(sample: Sample, rows: [List<Text>], column: Column, through: Date? = none) -> Result {
  following(sample, rows.map(words => Booking(words, column)), column, through)
}

// `moved` has the rows of `due`, in the same order, with some on their Fridays.
fn loses_leave(sample: Sample, due: [List<Text>], moved: List<List<Text>>) -> Bool {
  if is_lost_by(sample, moved, sample.last_day()) { return true }
  if sample.leaves is not none { return false }

  // Someone who stays can be followed further, or just to a Saturday, without the Sunday's rows.
  far = shifted(sample.last_day(), 50 * 366)
  later = copy table_rows(report.write(reviewed(sample, [], far), false), "Take by")[due.size..]
  saturdays_alone = List.filled_by(due.size, at => {
    if due.any(other => shifted(day(other[0]), 1) == day(due[at][0])) { due[at] } else { moved[at] }
  })

  if [moved, saturdays_alone].any(rows => is_lost_by(sample, rows + later, far)) { return true }

  // Any shorter report leaves later rows on their own dates, and a longer one moves some of them.
  last_line = sample.date_at(sample.steps.map(step => step.offset).max() else 0)
  for at in 1..due.size {
    if day(due[at][0]) <= max(last_line, day(due[at - 1][0])) { continue }
    if is_lost_by(sample, copy moved[..at] + copy due[at..] + later, far) { return true }
  }

  longer = closed_review(sample, shifted(sample.last_day(), 400)).advice[0].rows
  var given = moved + later
  for at in due.size..longer.size {
    if longer[at].is_moved { given[at] = on_weekday(given[at]) }
  }

  is_lost_by(sample, given, far)
}

fn is_lost_by(sample: Sample, rows: [List<Text>], through: Date) -> Bool {
  Column.all.any(column => taking(sample, rows, column, through) is not :kept)
}

fn expect_sound_fridays(sample: Sample) {
  (open, shut) = (report.write(reviewed(sample), true), closed_report(sample))
  expect without_rows(shut) == without_rows(open)

  expect not open.contains("(")
  due = table_rows(open, "Take by")
  given = table_rows(shut, "Take by").map(row => unmarked(row))
  fridays = due.map(row => on_weekday(row))
  expect given.map(row => on_weekday(row)).sorted() == fridays.sorted()
  expect given.all(row => row == on_weekday(row) or due.has(row))
  expect given.map(row => day(row[0])).is_sorted()

  for column in Column.all { expect taking(sample, given, column) is not :lost }
  if given == fridays { return }
  expect loses_leave(sample, due, fridays)

  // Each row that keeps its date would lose leave if it alone were moved.
  rows = closed_review(sample, sample.last_day()).advice[0].rows
  dated = List.filled_by(due.size, at => if rows[at].is_moved { fridays[at] } else { due[at] })
  expect dated.sorted() == given.sorted()
  for at, row in dated {
    if row == fridays[at] { continue }
    var moved = copy dated
    moved[at] = fridays[at]
    expect loses_leave(sample, due, moved)
  }
}

test "only weekend dates change, each to its Friday unless that loses leave" (sample: Sample) {
  set_time_limit(120s)
  expect_sound_fridays(sample)
}

test "Fridays are sound for an award on a report's last Saturday, lost after it or on it" {
  idle = Step { offset: 700, deed: :works(0) }
  sample = each(
    Sample {
      terms: Terms { pay: :monthly, cap: 99 },
      steps: [idle, Step { offset: 823, deed: :receives(8, 9) }],
    },
    Sample {
      terms: Terms { pay: :monthly, lifetime: 1, advance: Borrowing.at_a_time(40) },
      steps: [
        idle,
        Step { offset: 822, deed: :receives(20, 2) },
        Step { offset: 823, deed: :receives(8, 0) },
      ],
    },
  )
  expect table_rows(closed_report(sample), "Take by").any(row => row[0] == "2028-04-22")
  expect_sound_fridays(sample)
}

// In the first case it loses leave only in a shorter report, and in the second in a longer one.
test "a row keeps its weekend date if its Friday loses leave only in another report" {
  set_time_limit(120s)
  idle = Step { offset: 0, deed: :works(0) }
  (terms, first, second) = each(
    (
      Terms { pay: :monthly, cap: 8 },
      Step { offset: 0, deed: :receives(8, 12) },
      Step { offset: 4, deed: :receives(8, 6) },
    ),
    (
      Terms { pay: :weekly, payday_shift: 1, cap: 1, carryover: 0, lifetime: 1, year_start: 121 },
      Step { offset: 800, deed: :receives(1, 200) },
      Step { offset: 829, deed: :works(1) },
    ),
  )
  sample = Sample { terms, steps: [idle, first, second] }
  expect closed_report(sample).contains("(Saturday)")
  expect_sound_fridays(sample)
}

type Weeks = Int where 0 <= it <= 5
type PastFriday = Int where 0 <= it <= 3
type FewHours = u8 where it <= 12

// A few weeks in which everything happens from a Friday to a Monday, and little leave is held.
data Crowded {
  terms: Terms,
  new_year: (Weeks, PastFriday),
  payday: PastFriday,
  cap: FewHours?,
  carryover: FewHours?,
  yearly_limit: FewHours?,
  absences: List<(Weeks, PastFriday, FewHours)>,
  awards: List<(Weeks, PastFriday, FewHours, (Weeks, PastFriday)?)>,
}

fn offset_of(week: Weeks, past_friday: PastFriday) -> Offset { 7 * week + past_friday }

// The career starts on Friday, January 23.
fn Crowded.sample(self) -> Sample {
  terms = Terms {
    ..@terms,
    year_start: 22 + 7 * @new_year.0 + @new_year.1,
    payday_shift: u8(7 + @payday - @new_year.1),
    cap: @cap,
    carryover: @carryover,
    advance: @yearly_limit.map(hours => Borrowing.a_year(hours)) else @terms.advance,
  }

  absences = @absences.map(((week, past_friday, hours)) => {
    Step { offset: offset_of(week, past_friday), deed: :takes(hours) }
  })

  awards = @awards.map(((week, past_friday, hours, lasts)) => {
    deed: Deed = :receives(hours, lasts.map(((weeks, days)) => u8(7 * weeks + days)))
    Step { offset: offset_of(week, past_friday), deed }
  })

  Sample { terms, start_shift: 3, leaves: 100, steps: absences + awards }
}

test "Fridays are sound when grants, absences and a new year crowd around the weekends" (
  crowded: Crowded,
) {
  set_time_limit(120s)
  expect_sound_fridays(crowded.sample())
}

// The leave year ends on a Sunday, and each award is made on a Saturday and lasts a few days.
test "Fridays are sound when one's loss could be blamed on another" (
  crowded: Crowded,
  carryover: FewHours,
  awards: [(Weeks, FewHours, PastFriday); 3],
) {
  set_time_limit(120s)
  var busier = Crowded { ..crowded, new_year: (awards[0].0, 3), carryover }
  for (week, hours, days) in awards { busier.awards.push((week, 1, hours, (0, days))) }
  expect_sound_fridays(busier.sample())
}

fn expect_same_dates(stayer: Sample, offset: u8) {
  last_day = stayer.date_at(max(Int(offset), stayer.steps.map(step => step.offset).max() else 0))
  book = handbook.parse("{closed}\n{stayer.text()}")
  expect Review(book, last_day).advice[0].rows
    == Review(book, stayer.date_at(400)).advice[0].rows.filter(row => row.due <= last_day)
}

test "following a career further changes none of its dates" (crowded: Crowded, offset: u8) {
  set_time_limit(120s)
  expect_same_dates(Sample { ..crowded.sample(), leaves: none }, offset)
}

// The first award fills the cap on a Friday, and the second comes on the Saturday or the Sunday.
test "a longer report has the same dates if a weekend's award expires just before an older one" (
  pay: Pay,
  cap: FewHours,
  hours: FewHours,
  weeks: Weeks,
) {
  set_time_limit(120s)
  (arrives, lasts) = each((1, 6), (1, 7), (2, 5), (2, 6))
  steps: List<Step> = [
    Step { offset: 0, deed: :receives(cap, u8(7 * weeks + 9)) },
    Step { offset: arrives, deed: :receives(hours, u8(7 * weeks + lasts)) },
  ]
  expect_same_dates(Sample { terms: Terms { pay, cap }, start_shift: 3, steps }, 0)
}

test "closing the office doesn't change where a career ends, or what an ambiguity does" (
  sample: Sample,
) {
  set_time_limit(120s)
  text = sample.text()
    .replace("career Ann", "carry over at most 70 days\nadvance up to 1 day\ncareer Ann")
  reports = ["# {closed}", "{closed}"].map(line => {
    without_rows(report.write(Review(handbook.parse("{line}\n{text}"), none), true))
  })

  expect reports[0] == reports[1]
}
