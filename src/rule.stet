// The rules that a handbook can state, and the ways in which a line can be read as one.
import time { Date }
import ./calendar { MonthDay, Months, Years }
import ./fraction { Fraction }
import ./ledger { Counting }
import ./wording { Amount, Mistake }

pub type Rounding = half_up | half_even | down | up

// The leave that goes when the balance is over the cap.
pub type CapLoss = newest | soonest_expiring

pub type Edge = start_of_day | end_of_day

pub table Cycle | days: Int | per_year: Int {
  weekly        | 7         | 52
  fortnightly   | 14        | 26
}

// A cycle fits in 364 days, so now and then a year has an extra payday.
pub type Schedule =
  | yearly
  | monthly
  | twice_monthly
  | cycle(cycle: Cycle, payday: Date, skips_extra_payday: Bool)

pub type AdvanceLimit = up_to(amount: Amount, counting: Counting) | rest_of_year

pub type Rule =
  | promise(yearly: Amount, after: Years)
  | day_length(Fraction)
  | full_time(Fraction)
  | schedule(Schedule)
  | rounding(mode: Rounding, step: Amount)
  | year_start(MonthDay)
  | cap(Amount, CapLoss)
  | carryover(Amount)
  | deadline(MonthDay, Edge)
  | lifetime(Months)
  | advance(AdvanceLimit)
  | closed_at_weekends

// The matter that a rule settles. A handbook should settle each in one way at most.
pub type Topic =
  | promise(after: Years)
  | day_length
  | full_time
  | schedule
  | rounding
  | year_start
  | cap
  | carryover
  | deadline
  | lifetime
  | advance
  | weekends

pub fn Rule.topic(self) -> Topic {
  match self {
    :promise(_, after) => :promise(after)
    :day_length(_) => :day_length
    :full_time(_) => :full_time
    :schedule(_) => :schedule
    :rounding(_, _) => :rounding
    :year_start(_) => :year_start
    :cap(_, _) => :cap
    :carryover(_) => :carryover
    :deadline(_, _) => :deadline
    :lifetime(_) => :lifetime
    :advance(_) => :advance
    :closed_at_weekends => :weekends
  }
}

// One way to read a line. `wording` says it in a way that has no other reading.
pub data Reading {
  line: Int,
  wording: Text,
  rule: Rule,
  is_vague: Bool,  // Whether its line has other readings.
}

// Returns every reading of a line, with the most usual first.
pub fn readings(line: Int, text: Str) -> List<Reading> {
  wordings = precise_wordings(wording.normalize(text))
  wordings.map(precise => Reading {
    line,
    wording: with_capital_months(precise),
    rule: parse(wording.normalize(precise)),
    is_vague: wordings.size > 1,
  })
}

fn with_capital_months(text: Str) -> Text {
  words = text.words().map(word => {
    month = time.month_names.first_where(name => name.equals_no_case_ascii(word))
    "{month else word}"
  })

  words.join(" ")
}

fn precise_wordings(text: Str) -> List<Text> {
  match text.words().list() {
    ["payroll", "rounds", "to", size, unit] =>
      ["half up", "half even", "down", "up"].map(mode => "payroll rounds {mode} to {size} {unit}")
    ["cap", "the", "balance", "at", _, _] => [
      "{text}, losing the newest leave",
      "{text}, losing the leave that expires soonest",
    ]
    ["carried", "leave", "expires", "on", month, day] =>
      ["end", "start"].map(edge => "carried leave expires at the {edge} of {month} {day}")
    ["accrue", "weekly", "from", _] => ["{text}, on every payday", "{text}, 52 times a year"]
    ["accrue", "fortnightly", "from", _] => ["{text}, on every payday", "{text}, 26 times a year"]
    ["advance", "up", "to", _, _] => ["{text} at a time", "{text} a year"]
    else => [text]
  }
}

fn parse(text: Str) -> Rule {
  words = text.words().list()
  match words {
    ["promise", size, unit, "a", "year"] => :promise(wording.amount(size, unit), 0)
    ["promise", size, unit, "a", "year", "after", count, "year" | "years"] =>
      :promise(wording.amount(size, unit), years(count))
    ["a", "day", "is", hours, "hours"] => :day_length(wording.positive(hours))
    ["full", "time", "is", hours, "hours", "a", "week"] => :full_time(wording.positive(hours))
    ["accrue", ..] => :schedule(schedule(words[1..]) else fail unknown(text))
    ["payroll", "rounds", "half", "up", "to", size, unit] => rounding(:half_up, size, unit)
    ["payroll", "rounds", "half", "even", "to", size, unit] => rounding(:half_even, size, unit)
    ["payroll", "rounds", "down", "to", size, unit] => rounding(:down, size, unit)
    ["payroll", "rounds", "up", "to", size, unit] => rounding(:up, size, unit)
    ["the", "leave", "year", "starts", "on", month, day] =>
      :year_start(wording.month_day(month, day))
    ["cap", "the", "balance", "at", size, unit, "losing", "the", "newest", "leave"] =>
      :cap(wording.amount(size, unit), :newest)
    [
      "cap",
      "the",
      "balance",
      "at",
      size,
      unit,
      "losing",
      "the",
      "leave",
      "that",
      "expires",
      "soonest",
    ] => :cap(wording.amount(size, unit), :soonest_expiring)
    ["carry", "over", "at", "most", size, unit] => :carryover(wording.amount(size, unit))
    ["carried", "leave", "expires", "at", "the", "start", "of", month, day] =>
      :deadline(wording.month_day(month, day), :start_of_day)
    ["carried", "leave", "expires", "at", "the", "end", "of", month, day] =>
      :deadline(wording.month_day(month, day), :end_of_day)
    ["leave", "lasts", count, "month" | "months"] => :lifetime(months(count))
    ["advance", "up", "to", size, unit, "at", "a", "time"] =>
      :advance(:up_to(wording.amount(size, unit), :at_a_time))
    ["advance", "up", "to", size, unit, "a", "year"] =>
      :advance(:up_to(wording.amount(size, unit), :a_year))
    ["advance", "the", "rest", "of", "the", "leave", "year"] => :advance(:rest_of_year)
    ["the", "office", "is", "closed", "at", "weekends"] => :closed_at_weekends
    else => fail unknown(text)
  }
}

fn schedule(words: [Str]) -> Schedule? {
  match words {
    ["yearly"] => :yearly
    ["monthly"] => :monthly
    ["twice", "a", "month"] => :twice_monthly
    [name, "from", payday, "on", "every", "payday"] =>
      :cycle(try Cycle.from_name(name), wording.date(payday), false)
    [name, "from", payday, count, "times", "a", "year"] => {
      cycle = try Cycle.from_name(name)
      if count.to_int() != cycle.per_year { return none }
      :cycle(cycle, wording.date(payday), true)
    }
    else => none
  }
}

fn rounding(mode: Rounding, size: Str, unit: Str) -> Rule {
  :rounding(mode, Amount { size: wording.positive(size), unit: wording.unit(unit) })
}

fn years(word: Str) -> Years {
  if word.to_int() is some(number) and Years.of(number) is some(count) { return count }
  fail Mistake { message: "'{word}' isn't a whole number of years up to 800" }
}

fn months(word: Str) -> Months {
  if word.to_int() is some(number) and Months.of(number) is some(count) { return count }
  fail Mistake { message: "'{word}' isn't a whole number of months from 1 to 9999" }
}

// One for each kind of rule. No two begin with the same two words.
const samples: List<Text> = [
  "promise 25 days a year after 5 years",
  "a day is 8 hours",
  "full time is 40 hours a week",
  "accrue fortnightly from 2027-01-08, 26 times a year",
  "payroll rounds down to 0.01 hours",
  "the leave year starts on April 1",
  "cap the balance at 30 days, losing the newest leave",
  "carry over at most 5 days",
  "carried leave expires at the end of March 31",
  "leave lasts 18 months",
  "advance up to 5 days at a time",
  "the office is closed at weekends",
]

fn unknown(text: Str) -> Mistake {
  sample = samples.first_where(other => begin_alike(other, text, 2))
    else samples.first_where(other => begin_alike(other, text, 1))
    else return Mistake { message: "this isn't a rule, a career's heading or a dated event" }
  Mistake { message: "expected a rule such as '{sample}'" }
}

fn begin_alike(one: Str, another: Str, words: Size) -> Bool {
  one.words().list().first_items(words) == another.words().list().first_items(words)
}
