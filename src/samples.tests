// Generated handbooks, each with one career, written out in the words that an officer would use.
import time { Date }
import ./account { Account }
import ./engine { Arithmetic }
import ./handbook
import ./helpers { day }
import ./policy { Policy }

// How many days a career is followed for.
pub const span = 830

pub type Offset = Int where 0 <= it < span
pub type Quarters = Int where 0 <= it <= 5
pub type Lifetime = Int where 1 <= it <= 18

// A day of a leap year, counted from 0.
pub type YearDay = Int where 0 <= it <= 365

pub table Pay    | words: Str      | per_year: Int | cycle_days: Int? | skips_extra: Bool {
  yearly         | "yearly"        | 1             | none             | false
  monthly        | "monthly"       | 12            | none             | false
  twice_monthly  | "twice a month" | 24            | none             | false
  fortnightly    | "fortnightly"   | 26            | 14               | false
  fortnightly_26 | "fortnightly"   | 26            | 14               | true
  weekly         | "weekly"        | 52            | 7                | false
  weekly_52      | "weekly"        | 52            | 7                | true
}

pub type Mode = half_up | half_even | down | up

pub table Grain | words: Str {
  quarter_hour  | "0.25 hours"
  hour          | "1 hour"
  tenth_of_day  | "0.1 days"
  half_day      | "0.5 days"
}

pub table Week | day: Str | full_time: Str | minutes_a_day: Int {
  long         | "8"      | "40"           | 480
  short        | "7.5"    | "37.5"         | 450
}

pub data Deadline { day: YearDay, is_at_end: Bool }

// The limit is in hours.
pub type Borrowing = at_a_time(u8) | a_year(u8) | rest_of_year

pub data Terms {
  pay: Pay,
  payday_shift: u8 = 0,  // At 0, the leave year that starts in 2026 has an extra payday.
  week: Week = :long,
  mode: Mode = :half_up,
  grain: Grain = :quarter_hour,
  year_start: YearDay = 0,
  cap: u8? = none,  // This and the carryover limit are in hours.
  cap_takes_newest: Bool = false,
  carryover: u8? = none,
  deadline: Deadline? = none,
  lifetime: Lifetime? = none,
  advance: Borrowing? = none,
}

pub type Deed = works(Quarters) | takes(u8) | receives(u8, lasts: u8?)

pub data Step { offset: Offset, deed: Deed }

// Offsets count from the career's start. Steps that come after a leaver's last day are left out.
pub data Sample { terms: Terms, start_shift: Offset = 0, leaves: Offset? = none, steps: List<Step> }

pub fn shifted(date: Date, days: Int) -> Date {
  date.plus_days(days) else panic("it's a near date")
}

pub fn in_leap_year(index: YearDay) -> Date { shifted(day("2000-01-01"), index) }

fn day_words(index: YearDay) -> Text {
  date = in_leap_year(index)
  "{time.month_names[date.month - 1]} {date.day}"
}

pub fn Terms.known_payday(self) -> Date {
  first = in_leap_year(@year_start).plus_months(26 * 12) else panic("it's a near date")
  shifted(first, @payday_shift)
}

fn Terms.schedule(self) -> Text {
  if @pay.cycle_days is none { return @pay.words }
  count = if @pay.skips_extra { "{@pay.per_year} times a year" } else { "on every payday" }
  "{@pay.words} from {@known_payday()}, {count}"
}

fn Terms.lines(self) -> List<Text> {
  var lines: List<Text> = [
    "promise 20 days a year",
    "promise 25 days a year after 1 year",
    "a day is {@week.day} hours",
    "full time is {@week.full_time} hours a week",
    "accrue {@schedule()}",
    "payroll rounds {@mode.name.replace("_", " ")} to {@grain.words}",
    "the leave year starts on {day_words(@year_start)}",
  ]
  which = if @cap_takes_newest { "newest leave" } else { "leave that expires soonest" }
  if @cap is some(hours) {
    lines.push("cap the balance at {hours} hours, losing the {which}")
  }

  if @carryover is some(hours) { lines.push("carry over at most {hours} hours") }
  if @deadline is some(deadline) {
    edge = if deadline.is_at_end { "end" } else { "start" }
    lines.push("carried leave expires at the {edge} of {day_words(deadline.day)}")
  }

  if @lifetime is some(months) { lines.push("leave lasts {months} months") }
  match @advance {
    some(:at_a_time(hours)) => lines.push("advance up to {hours} hours at a time")
    some(:a_year(hours)) => lines.push("advance up to {hours} hours a year")
    some(:rest_of_year) => lines.push("advance the rest of the leave year")
    none => {}
  }

  lines
}

pub fn Sample.date_at(self, offset: Int) -> Date {
  shifted(day("2026-01-20"), @start_shift + offset)
}

pub fn Sample.last_offset(self) -> Int { @leaves else span }

pub fn Sample.last_day(self) -> Date { @date_at(@last_offset()) }

// A career gives the hours once for each date, so here the last of a day's changes counts.
pub fn Sample.hours_by_offset(self) -> Map<Int, Int> {
  var hours = Map.of_pairs([(0, 40)])
  for step in @steps {
    if step.deed is :works(quarters) and step.offset <= @last_offset() {
      hours[step.offset] = 10 * quarters
    }
  }

  hours
}

// The career comes last, so a test can add lines to it.
pub fn Sample.text(self) -> Text {
  var lines = @terms.lines()
  lines.push("career Ann")
  lines += @hours_by_offset()
    .map((offset, hours) => "{@date_at(offset)} works {hours} hours a week")
  for step in @steps.filter(each => each.offset <= @last_offset()) {
    date = @date_at(step.offset)
    match step.deed {
      :works(_) => {}
      :takes(hours) => lines.push("{date} takes {hours} hours")
      :receives(hours, none) => lines.push("{date} receives {hours} hours")
      :receives(hours, some(lasts)) =>
        lines.push("{date} receives {hours} hours to use through {shifted(date, lasts)}")
    }
  }

  if @leaves is not none { lines.push("{@last_day()} leaves") }
  lines.join("\n")
}

pub fn Sample.account(self, arithmetic: Arithmetic) -> Account {
  book = handbook.parse(@text())
  Account(Policy(book.rules()), book.careers[0], @last_day(), arithmetic)
}

// A career in which every kind of step happens, for tests that try each kind of rule in turn.
pub fn busy(terms: Terms) -> Sample {
  steps: List<Step> = [
    Step { offset: 100, deed: :works(2) },
    Step { offset: 150, deed: :receives(16, 40) },
    Step { offset: 170, deed: :takes(12) },
    Step { offset: 300, deed: :works(3) },
    Step { offset: 420, deed: :receives(8, none) },
    Step { offset: 500, deed: :takes(200) },
  ]
  Sample { terms, steps }
}

// One that runs short again and again, and owes leave across a year's end and a drop in hours.
pub fn borrower(terms: Terms) -> Sample {
  steps: List<Step> = [
    Step { offset: 5, deed: :takes(20) },
    Step { offset: 30, deed: :takes(25) },
    Step { offset: 30, deed: :takes(25) },
    Step { offset: 70, deed: :receives(16, 40) },
    Step { offset: 70, deed: :takes(12) },
    Step { offset: 250, deed: :takes(120) },
    Step { offset: 260, deed: :works(1) },
    Step { offset: 345, deed: :takes(30) },
    Step { offset: 346, deed: :works(5) },
    Step { offset: 350, deed: :takes(255) },
  ]
  Sample { terms, steps }
}

type FewDays = u8 where it <= 2
type Fortnights = u8 where it <= 3
type AwardHours = u8 where 1 <= it <= 20

// A career under a cap that loses the newest leave. Its awards and absences share the three days
// around its first month's end.
pub data Bunched {
  terms: Terms,
  cap: AwardHours,
  awards: [(FewDays, AwardHours, Fortnights?); 6],
  absences: List<(FewDays, AwardHours)>,
}

pub fn Bunched.sample(self) -> Sample {
  awards = @awards.map(((days, hours, lasts)) => {
    Step { offset: 10 + days, deed: :receives(hours, lasts.map(count => u8(14 * count))) }
  })

  absences = @absences.map(((days, hours)) => Step { offset: 10 + days, deed: :takes(hours) })
  terms = Terms { ..@terms, cap: @cap, cap_takes_newest: true }
  Sample { terms, leaves: 70, steps: awards + absences }
}
