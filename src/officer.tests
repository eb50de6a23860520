// Reads a report and follows its advice, as the officer would.
import time { Date }
import ./account { Account, Loss }
import ./career { Absence }
import ./engine { Arithmetic }
import ./fraction { Fraction }
import ./handbook { Handbook }
import ./helpers { day, number }
import ./outcome { Outcome }
import ./policy { Policy }
import ./review { Review }
import ./samples { Sample, shifted }
import ./wording { Amount }

pub fn reviewed(sample: Sample, added: [Text] = [], through: Date? = none) -> Review {
  Review(handbook.parse("{sample.text()}\n{added.join("\n")}"), through else sample.last_day())
}

// Returns the words of each row of the table whose heading begins like this, if there is one.
pub fn table_rows(report: Str, heading: Str) -> List<List<Text>> {
  below = report.cut_text("\n  {heading}").1 else return []
  lines = below.cut_text("\n\n").0.lines()
  lines[1..].map(line => line.words().map(word => "{word}"))
}

pub type Column = rules | payroll | larger

// The leave that's taken for one "Take by" row.
pub data Booking { take_by: Date, days: Fraction, days_early: Int = 0 }

pub fn Booking.new(row: [Text], column: Column) -> Booking {
  [exact, payroll] = row.last_items(2).map(word => number(word.trim_prefix("~")))
    else panic("a row ends with two figures")
  days = match column {
    :rules => exact
    :payroll => payroll
    :larger => if exact.minus(payroll).sign() > 0 { exact } else { payroll }
  }

  Booking { take_by: day(row[0]), days }
}

fn Booking.date(self) -> Date { shifted(@take_by, -@days_early) }

// Returns the sample's handbook, with the bookings on top of its career's own absences.
pub fn booked(sample: Sample, bookings: [Booking]) -> Handbook {
  var book = handbook.parse(sample.text())
  edit career = book.careers[0]
  for booking in bookings {
    date = booking.date()
    expect career.start <= date <= (career.leaving else date)
    career.absences.push(Absence { date, amount: Amount { size: booking.days, unit: :days } })
    career.last_mentioned = max(career.last_mentioned, date)
  }

  career.absences.sort_by(absence => absence.date)
  book
}

// Takes the bookings, and returns what's lost of the leave that's due by the date.
pub fn lost_after(
  sample: Sample,
  bookings: [Booking],
  arithmetic: Arithmetic,
  due_by: Date,
) -> List<Loss> {
  book = booked(sample, bookings)
  career = book.careers[0]
  last_day = career.leaving else shifted(max(due_by, career.last_mentioned), 1)
  Account(Policy(book.rules()), career, last_day, arithmetic).losses
    .filter(loss => loss.last_day_to_take() <= due_by)
}

// Leave is crowded out if it's lost in the one way that the larger figures are allowed to lose it.
pub type Result = kept | crowded_out | lost

// Says what becomes of the leave of someone who takes one column's figures.
pub fn following(
  sample: Sample,
  bookings: [Booking],
  column: Column,
  through: Date? = none,
) -> Result {
  if bookings.any(booking => booking.date() < sample.date_at(0)) { return :lost }
  calculations: List<Arithmetic> = match column {
    :rules => [:exact]
    :payroll => [:payroll]
    :larger => [:exact, :payroll]
  }

  due_by = through else sample.last_day()
  if calculations.all(each => lost_after(sample, bookings, each, due_by).is_empty()) {
    return :kept
  }

  if column is :larger and excuses_larger_figures(sample, bookings) { :crowded_out } else { :lost }
}

// Under a yearly limit, the larger figures can use up the room that a later absence needs, as
// README.md warns. This says whether one of the career's own absences is overdrawn after the first
// row's date. On a day that has bookings too, those are refused first.
pub fn excuses_larger_figures(sample: Sample, bookings: [Booking]) -> Bool {
  if sample.terms.advance is not some(:a_year(_)) { return false }
  first = bookings.first() else return false
  book = booked(sample, bookings)
  outcome = Outcome(Policy(book.rules()), book.careers[0], book.careers[0].last_mentioned)
  (outcome.exact.refusals + outcome.payroll.refusals).any(refusal => {
    var days = outcome.policy.in_unit(refusal.hours, :days)
    for booking in bookings {
      if booking.date() == refusal.date { days = days.minus(booking.days) }
    }

    refusal.date > first.take_by and days.sign() > 0
  })
}
