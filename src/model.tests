// A plain model of the rules in README.md and NOTES.md, which goes a day at a time and shares no
// code with the program.
import time { Date }
import ./career { Measure }
import ./engine { Arithmetic }
import ./helpers { day }
import ./ledger { Cause }
import ./samples { Sample, Terms, YearDay, in_leap_year, shifted }

// The model counts in parts of an hour that every division leaves whole.
pub const ticks = 1024 * 27 * 5 * 7 * 13 * 29 * 31 * 61 * 73

// The first three are as of the day's end, and the rest is what happened on it.
pub data Day {
  totals: [Int; 4],  // Earned, taken, expired and remaining.
  owed: Int,
  available: Int,
  lost: List<(Cause, Int)>,
  refused: Int,
  advanced: Int,
  cleared: List<Date>,  // The dates of the advances whose last part was repaid.
}

data Pot { last_day: Date, left: Int, awarded: Date? }
data Loan { date: Date, left: Int }

data Model {
  pots: List<Pot> = [],
  loans: List<Loan> = [],
  advanced_this_year: Int = 0,
  earned: Int = 0,
  taken: Int = 0,
  expired: Int = 0,
}

fn Model.balance(self) -> Int { @pots.sum(pot => pot.left) }

fn Model.debt(self) -> Int { @loans.sum(loan => loan.left) }

fn Model.give(edit self, amount: Int, last_day: Date, awarded: Date? = none) {
  @pots.push(Pot { last_day, left: amount, awarded })
  @earned += amount
}

// Among one date's awards it's the one that expires soonest, and then the later line's.
fn Model.newest_pot(self) -> Int {
  var newest = @pots.size - 1
  date = @pots[newest].awarded else return newest
  for at, pot in reverse @pots {
    if pot.awarded == date and pot.last_day < @pots[newest].last_day { newest = at }
  }

  newest
}

fn Model.remove(edit self, wanted: Int, newest: Bool = false) -> Int {
  var removed = 0
  while removed < wanted and @pots.find_min_by(pot => pot.last_day) is some(soonest) {
    at = if newest { @newest_pot() } else { soonest }
    part = min(wanted - removed, @pots[at].left)
    removed += part
    @pots[at].left -= part
    @pots.retain(pot => pot.left > 0)
  }

  removed
}

fn Model.limit(edit self, hours: Int, newest: Bool) -> Int {
  @remove(@balance() - hours * ticks, newest)
}

// February 29 falls on the 28th in other years.
pub fn falls_on(index: YearDay, date: Date) -> Bool {
  named = in_leap_year(index)
  date.month == named.month
    and date.day == min(named.day, time.days_in_month(date.year, date.month))
}

fn next_time(index: YearDay, first: Date) -> Date {
  var date = first
  while not falls_on(index, date) { date = shifted(date, 1) }
  date
}

fn last_day_of_grant(terms: Terms, granted: Date) -> Date {
  var last = day("9999-01-01")
  if terms.deadline is some(deadline) {
    named = next_time(deadline.day, next_time(terms.year_start, shifted(granted, 1)))
    last = if deadline.is_at_end { named } else { shifted(named, -1) }
  }

  if terms.lifetime is some(months) {
    last = min(last, granted.plus_months(months) else panic("it's a near date"))
  }

  last
}

fn is_payday(terms: Terms, date: Date) -> Bool {
  tomorrow = shifted(date, 1)
  if terms.pay.cycle_days is some(days) {
    return time.days_between(terms.known_payday(), date) % days == 0
  }

  if terms.pay is :yearly { return falls_on(terms.year_start, tomorrow) }
  tomorrow.day == 1 or (terms.pay is :twice_monthly and date.day == 15)
}

data Period { payday: Date, days: Int, earns: Bool }

// Walks from well before the career to well after it, counting each leave year's paydays.
fn periods(sample: Sample) -> List<Period> {
  terms = sample.terms
  var all = List<Period>(), days = 0, count = 0
  for date in sample.date_at(-370).through(shifted(sample.last_day(), 400)) {
    if falls_on(terms.year_start, date) { count = 0 }
    days += 1
    if not is_payday(terms, date) { continue }
    count += 1
    is_extra = count > terms.pay.per_year
    all.push(Period { payday: date, days, earns: not (is_extra and terms.pay.skips_extra) })
    days = 0
  }

  all
}

fn exactly(dividend: Int, divisor: Int) -> Int {
  if dividend % divisor != 0 { panic("a tick has to be smaller") }
  dividend / divisor
}

pub fn ticks_a_day(terms: Terms) -> Int { exactly(terms.week.minutes_a_day * ticks, 60) }

fn as_payroll_rounds(terms: Terms, owed: Int) -> Int {
  step = match terms.grain {
    :quarter_hour => ticks / 4
    :hour => ticks
    :tenth_of_day => exactly(ticks_a_day(terms), 10)
    :half_day => exactly(ticks_a_day(terms), 2)
  }

  (steps, rest) = (owed / step, owed % step)
  goes_up = match terms.mode {
    :down => false
    :up => rest > 0
    :half_up => 2 * rest >= step
    :half_even => 2 * rest > step or (2 * rest == step and steps % 2 == 1)
  }

  step * if goes_up { steps + 1 } else { steps }
}

// Full time is five days a week, so a promised day is worth a fifth of the weekly hours.
fn day_of_work(sample: Sample, date: Date, weekly: Int, period: Period) -> Int {
  anniversary = sample.date_at(0).plus_months(12) else panic("it's a near date")
  promised_days = if date < anniversary { 20 } else { 25 }
  exactly(promised_days * weekly * ticks, 5 * sample.terms.pay.per_year * period.days)
}

fn installment(terms: Terms, owed: Int, arithmetic: Arithmetic) -> Int {
  if arithmetic is :payroll { as_payroll_rounds(terms, owed) } else { owed }
}

// Works on at these hours to the leave year's end, starting with what's accrued since the last
// payday.
fn still_to_come(
  sample: Sample,
  calendar: [Period],
  today: Date,
  weekly: Int,
  accrued: Int,
  arithmetic: Arithmetic,
) -> Int {
  var total = 0, owed = accrued, date = shifted(today, 1)
  var at = calendar.find_where(each => each.payday >= date) else panic("paydays go on")
  while not falls_on(sample.terms.year_start, date) {
    owed += day_of_work(sample, date, weekly, calendar[at])
    if date == calendar[at].payday {
      if calendar[at].earns { total += installment(sample.terms, owed, arithmetic) }
      owed = 0
      at += 1
    }

    date = shifted(date, 1)
  }

  total
}

// Returns each day of the career.
pub fn modeled(sample: Sample, arithmetic: Arithmetic) -> List<Day> {
  terms = sample.terms
  changes = sample.hours_by_offset()
  calendar = periods(sample)
  var model = Model {}, weekly = 0, owed = 0, days = List<Day>()
  for offset in 0..=sample.last_offset() {
    date = sample.date_at(offset)
    var lost = List<(Cause, Int)>()
    lost.push((:deadline, model.pots.filter(pot => pot.last_day < date).sum(pot => pot.left)))
    model.pots.retain(pot => pot.last_day >= date)
    if falls_on(terms.year_start, date) and terms.carryover is some(hours) {
      lost.push((:carryover, model.limit(hours, false)))
    }

    weekly = changes.get(offset) else weekly
    period = calendar.first_where(each => each.payday >= date) else panic("paydays go on")
    owed += day_of_work(sample, date, weekly, period)
    if date == period.payday or offset == sample.leaves {
      amount = installment(terms, owed, arithmetic)
      if period.earns { model.give(amount, last_day_of_grant(terms, date)) }
      owed = 0
    }

    var wanted = 0
    for step in sample.steps.filter(each => each.offset == offset) {
      match step.deed {
        :receives(hours, lasts) => model.give(
          Int(hours) * ticks,
          lasts.map(count => shifted(date, count)) else last_day_of_grant(terms, date),
          awarded: date,
        )
        :takes(hours) => wanted += Int(hours) * ticks
        :works(_) => {}
      }
    }

    for at in 0..model.loans.size {
      repaid = model.remove(model.loans[at].left)
      model.loans[at].left -= repaid
    }

    cleared = model.loans.filter(loan => loan.left == 0).map(loan => loan.date)
    model.loans.retain(loan => loan.left > 0)

    if falls_on(terms.year_start, date) { model.advanced_this_year = 0 }
    room = max(0, match terms.advance {
      some(:at_a_time(hours)) => Int(hours) * ticks - model.debt()
      some(:a_year(hours)) => Int(hours) * ticks - model.advanced_this_year
      some(:rest_of_year) if offset == sample.leaves => 0
      some(:rest_of_year) =>
        still_to_come(sample, calendar, date, weekly, owed, arithmetic) - model.debt()
      none => 0
    })

    spent = model.remove(wanted)
    advanced = min(wanted - spent, room)
    if advanced > 0 { model.loans.push(Loan { date, left: advanced }) }
    model.advanced_this_year += advanced
    model.taken += spent + advanced
    if terms.cap is some(hours) {
      lost.push((:cap, model.limit(hours, terms.cap_takes_newest)))
    }

    lost.retain(loss => loss.1 > 0)
    model.expired += lost.sum(loss => loss.1)
    totals = [model.earned, model.taken, model.expired, model.balance() - model.debt()]
    days.push(Day {
      totals,
      owed: model.debt(),
      available: model.balance() + room - advanced,
      lost,
      refused: wanted - spent - advanced,
      advanced,
      cleared,
    })
  }

  days
}

// Offsets before the career have nothing, and those after it have its closing totals.
pub fn total_at(days: [Day], offset: Int, measure: Measure) -> Int {
  if offset < 0 { return 0 }
  closing = days[min(offset, days.size - 1)]
  match measure {
    :owed => closing.owed
    :available => closing.available
    else => closing.totals[Int(measure)]
  }
}
