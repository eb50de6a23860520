// Reads a report and follows its advice, as the officer would.
import time { Date }
import ./engine { Arithmetic }
import ./handbook
import ./helpers { day, number }
import ./outcome { Outcome }
import ./review { Review }
import ./samples { Sample }

pub fn reviewed(sample: Sample, added: [Text] = [], through: Date? = none) -> Review {
  Review(handbook.parse("{sample.text()}\n{added.join("\n")}"), through else sample.last_day())
}

// Returns the words of each row of the table whose heading begins like this, if there is one.
pub fn table_rows(report: Str, heading: Str) -> List<List<Text>> {
  below = report.cut_text("\n  {heading}").1 else return []
  lines = below.cut_text("\n\n").0.lines()
  lines[1..].map(line => line.words().map(word => "{word}"))
}

pub type Column = rules | payroll | larger

// The leave that's taken for one "Take by" row.
pub data Booking { date: Date, days: Text }

pub fn Booking.new(row: [Text], column: Column) -> Booking {
  [exact, payroll] = row.last_items(2).map(word => "{word.trim_prefix("~")}")
    else panic("a row ends with two figures")
  days = match column {
    :rules => exact
    :payroll => payroll
    :larger => if number(exact).minus(number(payroll)).sign() > 0 { exact } else { payroll }
  }

  Booking { date: day(row[0]), days }
}

pub fn after_booking(sample: Sample, bookings: [Booking], through: Date? = none) -> Review {
  reviewed(sample, bookings.map(each => "{each.date} takes {each.days} days"), through)
}

// Says whether one of the career's own absences after this date is overdrawn. On a day that has
// bookings too, those are refused first.
pub fn overdraws_own_absence(outcome: Outcome, bookings: [Booking], after: Date) -> Bool {
  refusals = Arithmetic.all.flat_map(arithmetic => outcome.account(arithmetic).refusals)
  refusals.any(refusal => {
    var days = outcome.policy.in_unit(refusal.hours, :days)
    for booking in bookings {
      if booking.date == refusal.date { days = days.minus(number(booking.days)) }
    }

    refusal.date > after and days.sign() > 0
  })
}
