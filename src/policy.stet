// One way of reading the whole handbook. Leave is counted in hours, so that it keeps its worth when
// someone's working week changes. Each Fraction of leave here is hours, and `hours` converts an
// Amount.
import time { Date }
import ./calendar { MonthDay, Months, Years }
import ./fraction { Fraction }
import ./rule { AdvanceLimit, CapLoss, Edge, Rounding, Rule, Schedule }
import ./wording { Amount, Mistake, Unit }

pub data Tier { after: Years, yearly: Fraction }
pub data Payroll { rounding: Rounding, step: Fraction }
pub data Cap { limit: Fraction, loses: CapLoss }

pub data Policy {
  day_length: Fraction,
  full_time: Fraction,
  unit: Unit,         // The unit of the basic promise, which the report uses too.
  tiers: List<Tier>,  // In order of service, starting from none.
  schedule: Schedule,
  payroll: Payroll,
  year_start: MonthDay,
  cap: Cap?,
  carryover: Fraction?,
  deadline: (MonthDay, Edge)?,
  lifetime: Months?,
  advance: AdvanceLimit?,
  is_closed_at_weekends: Bool,
}

pub const usual_year_start = MonthDay { month: 1, day: 1 }

// Follows the first rule on each topic.
pub fn Policy.new(rules: [Rule]) -> Policy {
  var stated = Map<rule.Topic, Rule>()
  for each in reverse rules { stated[each.topic()] = each }

  some(:promise(basic, _)) = stated.get(:promise(0)) else fail missing("promise 20 days a year")
  some(:day_length(day_length)) = stated.get(:day_length) else fail missing("a day is 8 hours")
  some(:full_time(full_time)) =
    stated.get(:full_time) else fail missing("full time is 40 hours a week")
  some(:schedule(schedule)) = stated.get(:schedule) else fail missing("accrue monthly")
  some(:rounding(rounding, step)) =
    stated.get(:rounding) else fail missing("payroll rounds down to 0.01 hours")

  var policy = Policy {
    day_length,
    full_time,
    unit: basic.unit,
    tiers: [],
    schedule,
    payroll: Payroll { rounding, step: in_hours(step, day_length) },
    year_start: usual_year_start,
    cap: none,
    carryover: none,
    deadline: none,
    lifetime: none,
    advance: none,
    is_closed_at_weekends: false,
  }

  for _, each in stated {
    match each {
      :promise(yearly, after) =>
        policy.tiers.push(Tier { after, yearly: in_hours(yearly, day_length) })
      :year_start(day) => policy.year_start = day
      :cap(limit, loses) => policy.cap = Cap { limit: in_hours(limit, day_length), loses }
      :carryover(limit) => policy.carryover = in_hours(limit, day_length)
      :deadline(day, edge) => policy.deadline = (day, edge)
      :lifetime(months) => policy.lifetime = months
      :advance(limit) => policy.advance = limit
      :closed_at_weekends => policy.is_closed_at_weekends = true
      :day_length(_) | :full_time(_) | :schedule(_) | :rounding(_, _) => {}
    }
  }

  policy.tiers.sort_by(tier => tier.after)
  policy
}

pub fn Policy.hours(self, amount: Amount) -> Fraction { in_hours(amount, @day_length) }

pub fn Policy.in_unit(self, hours: Fraction, unit: Unit) -> Fraction {
  match unit {
    :hours => hours
    :days => hours.over(@day_length)
  }
}

// Says whether any of its rules takes leave away.
pub fn Policy.can_forfeit(self) -> Bool {
  @cap is not none or @carryover is not none or @deadline is not none or @lifetime is not none
}

pub fn Policy.limits_advances_yearly(self) -> Bool { @advance is some(:up_to(_, :a_year)) }

// Returns the first day on which leave that was granted on this date can't be taken.
pub fn Policy.expiry(self, granted: Date) -> Date? {
  var ends = List<Date>()
  if @lifetime is some(months) {
    ends.push(calendar.add_days(calendar.add_months(granted, months), 1))
  }

  if @deadline is some(deadline) { ends.push(carried_expiry(deadline, @year_start, granted)) }
  ends.min()
}

// The same, under a carryover deadline alone.
pub fn carried_expiry(deadline: (MonthDay, Edge), year_start: MonthDay, granted: Date) -> Date {
  (day, edge) = deadline
  date = day.on_or_after(year_start.after(granted))
  if edge is :end_of_day { calendar.add_days(date, 1) } else { date }
}

fn in_hours(amount: Amount, day_length: Fraction) -> Fraction {
  match amount.unit {
    :hours => amount.size
    :days => amount.size.times(day_length)
  }
}

fn missing(sample: Str) -> Mistake {
  Mistake { message: "the handbook needs a rule such as '{sample}'" }
}
