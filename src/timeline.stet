// Lays a career out on the policy's calendar, as the events that the calculation follows.
import time { Date }
import ./calendar { add_days }
import ./career { Career, HoursChange }
import ./fraction { Fraction }
import ./policy { Policy }

// The days from `start` up to but not including `end`, on which neither the working hours nor the
// full-time promise changed.
pub data Stint { start: Date, end: Date, weekly: Fraction, yearly: Fraction }

// The stints cover only part of the period if the career began or ended in it.
pub data PayPeriod { days: Int, per_year: Int, stints: List<Stint> }

pub type Action =
  | new_year
  | allow(hours: Fraction)  // The limit on advances from now on.
  | payday(period: PayPeriod, expires: Date?)
  | award(hours: Fraction, expires: Date?)
  | absence(hours: Fraction)
  | close  // The last day, by which any overdue leave has to expire.

pub data Event { date: Date, action: Action }

// The date from which the employee's service earns this many hours a year.
data Raise { date: Date, yearly: Fraction }

data Period { first: Date, payday: Date, per_year: Int, earns: Bool = true }

pub fn events(policy: Policy, career: Career, last_day: Date) -> List<Event> {
  require career.last_mentioned <= last_day <= (career.leaving else last_day)

  var all = List<Event>(), new_year = policy.year_start.after(career.start)
  while new_year <= last_day {
    all.push(Event { date: new_year, action: :new_year })
    new_year = policy.year_start.after(new_year)
  }

  if policy.advance is some(hours) {
    all.push(Event { date: career.start, action: :allow(hours) })
  }

  all += paydays(policy, career, last_day)
  for award in career.awards {
    expires = award.last_day.map(last => add_days(last, 1)) else policy.expiry(award.date)
    all.push(Event { date: award.date, action: :award(policy.hours(award.amount), expires) })
  }

  for absence in career.absences {
    all.push(Event { date: absence.date, action: :absence(policy.hours(absence.amount)) })
  }

  all.push(Event { date: last_day, action: :close })

  // The sort is stable, so each day's events keep the order in which they were added above.
  all.sort_by(event => event.date)
  all
}

fn paydays(policy: Policy, career: Career, last_day: Date) -> List<Event> {
  raises = policy.tiers.map(tier => {
    Raise { date: calendar.add_months(career.start, 12 * tier.after), yearly: tier.yearly }
  })

  var all = List<Event>(), start = career.start
  while start <= last_day {
    period = period_around(policy, start)
    date = min(period.payday, career.leaving else period.payday)
    end = add_days(date, 1)
    if period.earns and date <= last_day {
      worked = PayPeriod {
        days: time.days_between(period.first, period.payday) + 1,
        per_year: period.per_year,
        stints: stints(career.changes, raises, start, end),
      }

      all.push(Event { date, action: :payday(worked, policy.expiry(date)) })
    }

    start = end
  }

  all
}

fn period_around(policy: Policy, date: Date) -> Period {
  month_end = date.year_month().last_day()
  match policy.schedule {
    :yearly => {
      payday = add_days(policy.year_start.after(date), -1)
      Period { first: policy.year_start.on_or_before(date), payday, per_year: 1 }
    }
    :monthly => Period { first: date.with_day(1), payday: month_end, per_year: 12 }
    :twice_monthly if date.day <= 15 => Period {
      first: date.with_day(1),
      payday: date.with_day(15),
      per_year: 24,
    }
    :twice_monthly => Period { first: date.with_day(16), payday: month_end, per_year: 24 }
    :cycle(cycle, known_payday, skips_extra_payday) => {
      payday = add_days(date, time.days_between(date, known_payday).floor_mod(cycle.days))
      days_into_year = time.days_between(policy.year_start.on_or_before(payday), payday)
      is_extra = days_into_year >= cycle.days * cycle.per_year
      Period {
        first: add_days(payday, 1 - cycle.days),
        payday,
        per_year: cycle.per_year,
        earns: not (is_extra and skips_extra_payday),
      }
    }
  }
}

fn stints(changes: [HoursChange], raises: [Raise], start: Date, end: Date) -> List<Stint> {
  require start < end

  // No day is valued at hours that began after it.
  claim every stint in result {
    any change in changes { change.date <= stint.start and change.weekly == stint.weekly }
  }

  // Each day is valued at the hours in force on it.
  claim every stint in result {
    stint.weekly == change_in_force(changes, stint.start).weekly
      and every change in changes { change.date <= stint.start or change.date >= stint.end }
  }

  // Each day is counted once.
  claim result.size > 0 and result[0].start == start and result[result.size - 1].end == end
  claim every stint in result { stint.start < stint.end }
  claim every i in 1..result.size { result[i - 1].end == result[i].start }

  var all = List<Stint>(), day = start
  while day < end {
    invariant if all.is_empty() {
      day == start
    } else {
      all[0].start == start and all[all.size - 1].end == day
    }

    next = next_break(changes, raises, day, end)
    raise = raises.last_where(each => each.date <= day)
      else panic("the basic promise applies from the start")
    all.push(Stint {
      start: day,
      end: next,
      weekly: change_in_force(changes, day).weekly,
      yearly: raise.yearly,
    })

    day = next
  }

  all
}

fn next_break(changes: [HoursChange], raises: [Raise], day: Date, end: Date) -> Date {
  require day < end
  claim day < result <= end
  claim every change in changes { change.date <= day or change.date >= result }

  var next = end
  for change in changes {
    if day < change.date < next { next = change.date }
  }

  for raise in raises {
    if day < raise.date < next { next = raise.date }
  }

  next
}

fn change_in_force(changes: [HoursChange], day: Date) -> read HoursChange {
  claim changes.has(result) and result.date <= day
  claim every change in changes {
    if change.date <= day { change.date <= result.date }
  }

  var latest =
    changes.find_where(change => change.date <= day) else panic("a career begins with its hours")
  for index, change in changes {
    if changes[latest].date < change.date <= day { latest = index }
  }

  changes[latest]
}
