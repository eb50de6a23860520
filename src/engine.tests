// Tries the whole calculation, from a handbook's words to its figures, on generated careers.
import time { Date }
import ./account { Account }
import ./career { Absence, Career }
import ./fraction { Fraction }
import ./helpers { career_of, day, policy_with }
import ./wording { Amount }

const span = 830

type Offset = Int where 0 <= it < span
type Quarters = Int where 0 <= it <= 5
type Lifetime = Int where 1 <= it <= 18

table Pay       | words: Str                                     | per_year: Int {
  yearly        | "yearly"                                       | 1
  monthly       | "monthly"                                      | 12
  twice_monthly | "twice a month"                                | 24
  fortnightly   | "fortnightly from 2026-01-01, on every payday" | 26
}

data Terms {
  pay: Pay,
  cap: u8?,
  cap_takes_newest: Bool,
  carryover: u8?,
  has_deadline: Bool,
  lifetime: Lifetime?,
}

type Deed = works(Quarters) | takes(u8) | receives(u8, lasts: u8?)

data Step { offset: Offset, deed: Deed }

fn date_at(offset: Int) -> Date {
  day("2026-01-20").plus_days(offset) else panic("it's a near date")
}

fn Terms.policy(self) -> Policy {
  var lines: List<Text> = [
    "accrue {@pay.words}",
    "promise 25 days a year after 1 year",
    "payroll rounds half up to 0.25 hours",
  ]
  which = if @cap_takes_newest { "newest leave" } else { "leave that expires soonest" }
  if @cap is some(hours) {
    lines.push("cap the balance at {hours} hours, losing the {which}")
  }

  if @carryover is some(hours) { lines.push("carry over at most {hours} hours") }
  if @has_deadline { lines.push("carried leave expires at the end of March 31") }
  if @lifetime is some(months) { lines.push("leave lasts {months} months") }
  policy_with(lines.join("\n"))
}

// A career gives the hours once for each date, so here the last of a day's changes counts.
fn hours_by_offset(steps: [Step]) -> Map<Int, Int> {
  var hours = Map.of_pairs([(0, 40)])
  for step in steps {
    if step.deed is :works(quarters) { hours[step.offset] = 10 * quarters }
  }

  hours
}

fn career_from(steps: [Step]) -> Career {
  var lines =
    hours_by_offset(steps).map((offset, hours) => "{date_at(offset)} works {hours} hours a week")
  for step in steps {
    date = date_at(step.offset)
    match step.deed {
      :works(_) => {}
      :takes(hours) => lines.push("{date} takes {hours} hours")
      :receives(hours, none) => lines.push("{date} receives {hours} hours")
      :receives(hours, some(lasts)) =>
        lines.push("{date} receives {hours} hours to use through {date_at(step.offset + lasts)}")
    }
  }

  career_of(lines.join("\n"))
}

// The model goes a day at a time, and counts in parts of an hour that every division leaves whole.
const ticks = 512 * 9 * 5 * 7 * 13 * 29 * 31 * 61 * 73

data Pot { last_day: Date, left: Int }
data Model { pots: List<Pot> = [], earned: Int = 0, taken: Int = 0, expired: Int = 0 }

fn Model.balance(self) -> Int { @pots.sum(pot => pot.left) }

fn Model.give(edit self, amount: Int, last_day: Date) {
  @pots.push(Pot { last_day, left: amount })
  @earned += amount
}

fn Model.remove(edit self, wanted: Int, newest: Bool = false) -> Int {
  var removed = 0
  while removed < wanted and @pots.find_min_by(pot => pot.last_day) is some(soonest) {
    at = if newest { @pots.size - 1 } else { soonest }
    part = min(wanted - removed, @pots[at].left)
    removed += part
    @pots[at].left -= part
    @pots.retain(pot => pot.left > 0)
  }

  removed
}

fn Model.limit(edit self, hours: Int, newest: Bool) {
  lost = @remove(@balance() - hours * ticks, newest)
  @expired += lost
}

fn Terms.last_day(self, granted: Date) -> Date {
  var last = if @has_deadline { day("{granted.year + 1}-03-31") } else { day("9999-01-01") }
  if @lifetime is some(months) {
    last = min(last, granted.plus_months(months) else panic("it's a near date"))
  }

  last
}

// Returns the length of this date's pay period, and whether the date ends it.
fn Pay.period(self, date: Date) -> (Int, Bool) {
  month = time.days_in_month(date.year, date.month)
  match self {
    :yearly => (if date.year == 2028 { 366 } else { 365 }, date.month == 12 and date.day == 31)
    :monthly => (month, date.day == month)
    :twice_monthly =>
      (if date.day <= 15 { 15 } else { month - 15 }, date.day == 15 or date.day == month)
    :fortnightly => (14, time.days_between(day("2026-01-01"), date) % 14 == 0)
  }
}

// Returns the ticks earned, taken, expired and remaining at the end of each day.
fn modeled(terms: Terms, steps: [Step], arithmetic: Arithmetic) -> List<[Int; 4]> {
  changes = hours_by_offset(steps)
  var model = Model {}, weekly = 0, owed = 0, days = List<[Int; 4]>()
  for offset in 0..=span {
    date = date_at(offset)
    model.expired += model.pots.filter(pot => pot.last_day < date).sum(pot => pot.left)
    model.pots.retain(pot => pot.last_day >= date)
    if date.month == 1 and date.day == 1 and terms.carryover is some(hours) {
      model.limit(hours, false)
    }

    weekly = changes.get(offset) else weekly
    yearly = if date < day("2027-01-20") { 160 } else { 200 }
    (length, is_payday) = terms.pay.period(date)
    owed += yearly * weekly * ticks / (40 * terms.pay.per_year * length)
    if is_payday {
      rounded = (owed + ticks / 8) / (ticks / 4) * (ticks / 4)
      model.give(if arithmetic is :payroll { rounded } else { owed }, terms.last_day(date))
      owed = 0
    }

    var wanted = 0
    for step in steps.filter(each => each.offset == offset) {
      match step.deed {
        :receives(hours, lasts) => model.give(
          Int(hours) * ticks,
          lasts.map(count => date_at(offset + count)) else terms.last_day(date),
        )
        :takes(hours) => wanted += Int(hours) * ticks
        :works(_) => {}
      }
    }

    spent = model.remove(wanted)
    model.taken += spent
    if terms.cap is some(hours) { model.limit(hours, terms.cap_takes_newest) }
    days.push([model.earned, model.taken, model.expired, model.balance()])
  }

  days
}

test "every day's figures match a plain model" (
  terms: Terms,
  steps: List<Step>,
  arithmetic: Arithmetic,
) {
  set_time_limit(120s)
  actual = Account(terms.policy(), career_from(steps), date_at(span), arithmetic)
  for offset, expected in modeled(terms, steps, arithmetic) {
    totals = actual.on(date_at(offset))
    expect expected.map(count => Fraction.whole(count).over(Fraction.whole(ticks)))
      == [totals.earned, totals.taken, totals.expired, totals.remaining]
  }
}

test "a change in hours alters no figure before it" (
  terms: Terms,
  steps: List<Step>,
  offset: Offset,
  quarters: Quarters,
  arithmetic: Arithmetic,
) {
  set_time_limit(120s)
  changed = steps + [Step { offset, deed: :works(quarters) }]
  before = Account(terms.policy(), career_from(steps), date_at(span), arithmetic)
  after = Account(terms.policy(), career_from(changed), date_at(span), arithmetic)
  for earlier in 0..offset {
    expect after.on(date_at(earlier)) == before.on(date_at(earlier))
  }
}

test "taking the listed leave on its last days leaves nothing to lose" (
  terms: Terms,
  steps: List<Step>,
  arithmetic: Arithmetic,
) {
  set_time_limit(120s)
  var advised = career_from(steps)
  idle = Account(terms.policy(), advised, date_at(span), arithmetic)
  for loss in idle.losses {
    advised.absences.push(Absence {
      date: loss.last_day_to_take(),
      amount: Amount { size: loss.hours, unit: :hours },
    })
  }

  advised.absences.sort_by(absence => absence.date)
  expect Account(terms.policy(), advised, date_at(span), arithmetic).losses.is_empty()
}
