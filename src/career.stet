// A sample career, with the handbook's worked examples about it.
import time { Date }
import ./fraction { Fraction }
import ./wording { Amount, Mistake }

pub table Measure | is_cumulative: Bool {
  earned          | true
  taken           | true
  expired         | true
  remaining       | false
  owed            | false
  available       | false
}

// The measures that a report's totals give, and that readings are compared by.
pub const totals: List<Measure> = [:earned, :taken, :expired, :remaining]

pub data HoursChange { date: Date, weekly: Fraction }
pub data Absence { date: Date, amount: Amount }

// Leave that doesn't accrue, such as an opening balance or time in lieu.
pub data Award { date: Date, amount: Amount, last_day: Date? }

pub data Example {
  line: Int,
  date: Date,
  measure: Measure,
  since: Date?,
  stated: Amount,
  places: Size,  // How many decimal places the handbook printed.
}

pub data Career {
  name: Text,
  start: Date,
  leaving: Date? = none,  // The last day of employment.
  last_mentioned: Date,
  changes: List<HoursChange> = [],  // Each list is in order of date.
  absences: List<Absence> = [],
  awards: List<Award> = [],
  examples: List<Example> = [],
}

pub data DatedLine { line: Int, date: Date, event: Text }

// The lines may be in any order.
pub fn Career.new(name: Str, lines: [DatedLine]) -> Career {
  sorted = lines.sorted_by(dated => dated.date)
  first = sorted.first() else fail Mistake { message: "this career has no events" }
  var career = Career { name, start: first.date, last_mentioned: sorted[sorted.size - 1].date }
  for dated in sorted {
    career.add(dated) catch e { fail e.at(dated.line) }
  }

  if career.changes.first()?.date != career.start {
    fail Mistake {
      message: "a career has to begin with an event such as 'works 40 hours a week'",
      line: first.line,
    }
  }

  career
}

fn Career.add(edit self, dated: DatedLine) {
  date = dated.date
  if @leaving is some(last) and date > last {
    fail Mistake { message: "this career ended on {last}" }
  }

  event = wording.normalize(dated.event)
  match event.words().list() {
    ["works", hours, "hour" | "hours", "a", "week"] => {
      if @changes.last()?.date == date {
        fail Mistake { message: "the hours for {date} are given twice" }
      }

      @changes.push(HoursChange { date, weekly: wording.number(hours) })
    }
    ["takes", size, unit] => @absences.push(Absence { date, amount: wording.amount(size, unit) })
    ["receives", size, unit] =>
      @awards.push(Award { date, amount: wording.amount(size, unit), last_day: none })
    ["receives", size, unit, "to", "use", "through", last] => {
      last_day = wording.date(last)
      if last_day < date {
        fail Mistake { message: "this leave expires before it's received" }
      }

      @awards.push(Award { date, amount: wording.amount(size, unit), last_day })
    }
    ["leaves"] => @leaving = date
    ["example:", measure, size, unit] => @examples.push(example(dated, measure, size, unit, none))
    ["example:", measure, size, unit, "since", first] =>
      @examples.push(example(dated, measure, size, unit, wording.date(first)))
    else => fail Mistake { message: "expected an event such as {samples.join(", ")}" }
  }
}

const samples: List<Text> = [
  "'works 20 hours a week'",
  "'takes 5 days'",
  "'receives 2 days'",
  "'example: earned 20 days'",
  "'leaves'",
]

fn example(dated: DatedLine, measure_name: Str, size: Str, unit: Str, since: Date?) -> Example {
  measure = Measure.from_name(measure_name) else fail Mistake {
    message: "'{measure_name}' should be earned, taken, expired, remaining, owed or available",
  }

  if since is some(first) {
    if not measure.is_cumulative {
      fail Mistake { message: "{measure.name} leave isn't counted since a date" }
    }

    if first > dated.date {
      fail Mistake { message: "{first} is after the example's date" }
    }
  }

  stated = wording.amount(size, unit)
  places = (size.cut('.').1 else "").size
  Example { line: dated.line, date: dated.date, measure, since, stated, places }
}
