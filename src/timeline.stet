// Lays a career out on the policy's calendar, as the events that the calculation follows.
import time { Date }
import ./calendar { add_days }
import ./career { Career, HoursChange }
import ./fraction { Fraction }
import ./ledger { Counting }
import ./policy { Policy }

// The days from `start` up to but not including `end`, on which neither the working hours nor the
// full-time promise changed.
pub data Stint { start: Date, end: Date, weekly: Fraction, yearly: Fraction }

// The stints cover only part of the period if the career began or ended in it.
pub data PayPeriod { days: Int, per_year: Int, stints: List<Stint> }

pub type Action =
  | new_year
  | allow(hours: Fraction, counting: Counting)  // The limit on advances from now on.
  | foresee(periods: List<PayPeriod>)           // The limit from now on is their installments.
  | payday(period: PayPeriod, expires: Date?, lowers_limit: Bool)
  | award(hours: Fraction, expires: Date?)
  | absence(hours: Fraction)
  | close  // The last day, by which any overdue leave has to expire.

pub data Event { date: Date, action: Action }

// The date from which the employee's service earns this many hours a year.
data Raise { date: Date, yearly: Fraction }

data Period { first: Date, payday: Date, per_year: Int, earns: Bool = true }

pub fn events(policy: Policy, career: Career, last_day: Date) -> List<Event> {
  require career.last_mentioned <= last_day <= (career.leaving else last_day)

  var new_years = List<Date>(), new_year = policy.year_start.after(career.start)
  while new_year <= last_day {
    new_years.push(new_year)
    new_year = policy.year_start.after(new_year)
  }

  var all = new_years.map(date => Event { date, action: :new_year })
  all += advance_limits(policy, career, new_years)

  // A limit of the rest of the year is the installments that are still to come, so each one comes
  // off it when it's paid. That saves foreseeing all the others again on every payday.
  lowers_limit = policy.advance is some(:rest_of_year)
  for (date, worked) in paydays(policy, career, career.start, last_day) {
    all.push(Event { date, action: :payday(worked, policy.expiry(date), lowers_limit) })
  }

  for award in career.awards {
    expires = award.last_day.map(last => add_days(last, 1)) else policy.expiry(award.date)
    all.push(Event { date: award.date, action: :award(policy.hours(award.amount), expires) })
  }

  for absence in career.absences {
    all.push(Event { date: absence.date, action: :absence(policy.hours(absence.amount)) })
  }

  all.push(Event { date: last_day, action: :close })

  // The sort is stable, so each day's events keep the order in which they were added above.
  all.sort_by(event => event.date)
  all
}

fn advance_limits(policy: Policy, career: Career, new_years: [Date]) -> List<Event> {
  match policy.advance {
    none => []
    some(:up_to(amount, counting)) => {
      renewals = if counting is :a_year { copy new_years } else { [] }
      action: Action = :allow(policy.hours(amount), counting)
      ([career.start] + renewals).map(date => Event { date, action })
    }
    some(:rest_of_year) => {
      // What's foreseen holds until the year ends, or something happens that wasn't foreseen.
      var dates = career.changes.map(change => change.date) + copy new_years
      if career.leaving is some(last_day) { dates.push(last_day) }
      dates.map(date => Event { date, action: :foresee(foreseen(policy, career, date)) })
    }
  }
}

// Returns the periods that are paid from this date to the leave year's end, as they look on it.
fn foreseen(policy: Policy, career: Career, date: Date) -> List<PayPeriod> {
  first_day = max(period_around(policy, date).first, career.start)
  first_change = career.changes.partition_point(change => change.date <= first_day) - 1
  known = Career {
    name: career.name,
    start: career.start,
    leaving: if career.leaving == date { date } else { none },
    last_mentioned: date,
    changes: copy career.changes[
      first_change..career.changes.partition_point(change => change.date <= date)
    ],
  }

  last_day = known.leaving else add_days(policy.year_start.after(date), -1)
  paydays(policy, known, first_day, last_day).map(((_, worked)) => worked)
}

fn paydays(
  policy: Policy,
  career: Career,
  first_day: Date,
  last_day: Date,
) -> List<(Date, PayPeriod)> {
  raises = policy.tiers.map(tier => {
    Raise { date: calendar.add_months(career.start, 12 * tier.after), yearly: tier.yearly }
  })

  var all = List<(Date, PayPeriod)>(), start = first_day
  while start <= last_day {
    period = period_around(policy, start)
    date = min(period.payday, career.leaving else period.payday)
    end = add_days(date, 1)
    if period.earns and date <= last_day {
      worked = PayPeriod {
        days: time.days_between(period.first, period.payday) + 1,
        per_year: period.per_year,
        stints: stints(career.changes, raises, start, end),
      }

      all.push((date, worked))
    }

    start = end
  }

  all
}

fn period_around(policy: Policy, date: Date) -> Period {
  month_end = date.year_month().last_day()
  match policy.schedule {
    :yearly => {
      payday = add_days(policy.year_start.after(date), -1)
      Period { first: policy.year_start.on_or_before(date), payday, per_year: 1 }
    }
    :monthly => Period { first: date.with_day(1), payday: month_end, per_year: 12 }
    :twice_monthly if date.day <= 15 => Period {
      first: date.with_day(1),
      payday: date.with_day(15),
      per_year: 24,
    }
    :twice_monthly => Period { first: date.with_day(16), payday: month_end, per_year: 24 }
    :cycle(cycle, known_payday, skips_extra_payday) => {
      payday = add_days(date, time.days_between(date, known_payday).floor_mod(cycle.days))
      days_into_year = time.days_between(policy.year_start.on_or_before(payday), payday)
      is_extra = days_into_year >= cycle.days * cycle.per_year
      Period {
        first: add_days(payday, 1 - cycle.days),
        payday,
        per_year: cycle.per_year,
        earns: not (is_extra and skips_extra_payday),
      }
    }
  }
}

fn stints(changes: [HoursChange], raises: [Raise], start: Date, end: Date) -> List<Stint> {
  require start < end

  // No day is valued at hours that began after it.
  claim every stint in result {
    any change in changes { change.date <= stint.start and change.weekly == stint.weekly }
  }

  // Each day is valued at the hours in force on it.
  claim every stint in result {
    stint.weekly == change_in_force(changes, stint.start).weekly
      and every change in changes { change.date <= stint.start or change.date >= stint.end }
  }

  // Each day is counted once.
  claim result.size > 0 and result[0].start == start and result[result.size - 1].end == end
  claim every stint in result { stint.start < stint.end }
  claim every i in 1..result.size { result[i - 1].end == result[i].start }

  var all = List<Stint>(), day = start
  while day < end {
    invariant if all.is_empty() {
      day == start
    } else {
      all[0].start == start and all[all.size - 1].end == day
    }

    next = next_break(changes, raises, day, end)
    raise = raises.last_where(each => each.date <= day)
      else panic("the basic promise applies from the start")
    all.push(Stint {
      start: day,
      end: next,
      weekly: change_in_force(changes, day).weekly,
      yearly: raise.yearly,
    })

    day = next
  }

  all
}

fn next_break(changes: [HoursChange], raises: [Raise], day: Date, end: Date) -> Date {
  require day < end
  claim day < result <= end
  claim every change in changes { change.date <= day or change.date >= result }

  var next = end
  for change in changes {
    if day < change.date < next { next = change.date }
  }

  for raise in raises {
    if day < raise.date < next { next = raise.date }
  }

  next
}

fn change_in_force(changes: [HoursChange], day: Date) -> read HoursChange {
  claim changes.has(result) and result.date <= day
  claim every change in changes {
    if change.date <= day { change.date <= result.date }
  }

  var latest =
    changes.find_where(change => change.date <= day) else panic("a career begins with its hours")
  for index, change in changes {
    if changes[latest].date < change.date <= day { latest = index }
  }

  changes[latest]
}
