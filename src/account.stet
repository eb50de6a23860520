// What became of one career's leave: Python's journal, posted to a ledger that checks it.
import big { Integer }
import time { Date }
import ./calendar
import ./career { Career, Measure }
import ./engine { Arithmetic, Engine, Journal }
import ./fraction { Fraction }
import ./history { History }
import ./ledger { Breach, Cause, Grant, Movement }
import ./policy { Policy }
import ./timeline { Event }

pub data Totals { earned: Fraction, taken: Fraction, expired: Fraction, remaining: Fraction }

// `granted` is the date of the newest grant that it came out of.
pub data Loss { date: Date, cause: Cause, hours: Fraction, granted: Date }

// Leave that was asked for and wasn't there.
pub data Refusal { date: Date, hours: Fraction }

// All that was advanced on one date. `repaid` is the day when the last of it was repaid.
pub data Advance { date: Date, hours: Fraction, repaid: Date? = none }

pub type Account {
  pub readonly history: History,
  pub readonly losses: List<Loss> = [],
  pub readonly refusals: List<Refusal> = [],
  pub readonly advances: List<Advance> = [],
  pub readonly denominator: Integer,
} where denominator.sign() > 0

pub fn Account.new(
  policy: Policy,
  career: Career,
  last_day: Date,
  arithmetic: Arithmetic,
) -> Account {
  Account.of(policy, timeline.events(policy, career, last_day), last_day, arithmetic)
}

pub fn Account.of(
  policy: Policy,
  events: [Event],
  last_day: Date,
  arithmetic: Arithmetic,
) -> Account {
  checked(Engine.follow(policy, events, arithmetic), last_day)
}

fn checked(journal: Journal, last_day: Date) -> Account {
  // The account has all of Python's entries, and no others.
  claim if succeeds {
    result.history.entries == journal.entries and result.denominator == journal.denominator
  }

  // No expired leave is left in the closing balance.
  claim if succeeds {
    every grant in result.history.ledger.grants {
      if grant.has_expired_by(last_day) { grant.remaining.value() == 0 }
    }
  }

  posted = History.of(journal.entries)
  if posted.ledger.has_overdue_leave(last_day) { fail Breach.wrong_expiry }
  Account {
    history: posted,
    losses: losses_in(journal, posted.ledger.grants),
    refusals: refusals_in(journal),
    advances: advances_in(journal),
    denominator: journal.denominator,
  }
}

// Returns the hours at the end of this date.
pub fn Account.on(self, date: Date) -> Totals {
  // Each figure is exactly what the entries up to that date come to.
  claim result.earned.is_ratio(@history.total(:earned, date), @denominator.value())
  claim result.taken.is_ratio(@history.total(:taken, date), @denominator.value())
  claim result.expired.is_ratio(@history.total(:expired, date), @denominator.value())
  claim result.remaining.is_ratio(@history.total(:remaining, date), @denominator.value())

  // Leave earned equals leave taken, expired and remaining.
  claim is_sum(result.earned, result.taken, result.expired, result.remaining)

  figures = @history.on(date)
  totals = Totals {
    earned: @hours(figures.earned),
    taken: @hours(figures.taken),
    expired: @hours(figures.expired),
    remaining: @hours(figures.remaining),
  }

  proof parts_add_up(
    totals,
    figures.taken.value(),
    figures.expired.value(),
    figures.remaining.value(),
    @denominator.value(),
  )
  totals
}

// Returns one measure's hours at the end of this date.
pub fn Account.figure(self, date: Date, measure: Measure) -> Fraction {
  claim result.is_ratio(@history.total(measure, date), @denominator.value())

  @hours(@history.on(date).of_measure(measure))
}

// Returns how much a total grew over these dates, counting both.
pub fn Account.between(self, first: Date, last: Date, measure: Measure) -> Fraction {
  claim result.is_ratio(
    @history.total(measure, last) - @history.total(measure, calendar.add_days(first, -1)),
    @denominator.value(),
  )

  eve = calendar.add_days(first, -1)
  (after, before) = (@figure(last, measure), @figure(eve, measure))
  growth = after.minus(before)
  proof fraction.difference_of_ratios(
    after,
    before,
    growth,
    @history.total(measure, last),
    @history.total(measure, eve),
    @denominator.value(),
  )
  growth
}

// Returns the hours that are owed at the career's end.
pub fn Account.closing_debt(self) -> Fraction { @hours(@history.ledger.owed) }

// Returns the dates on which anything happened.
pub fn Account.dates(self) -> List<Date> { @history.dates() }

// Converts one of the ledger's amounts.
pub fn Account.hours(self, amount: Integer) -> Fraction {
  claim result.is_ratio(amount.value(), @denominator.value())

  Fraction(amount, @denominator)
}

// The cap applies after the day's leave is taken. Other losses happen as the day begins.
pub fn Loss.last_day_to_take(self) -> Date {
  if @cause is :cap { @date } else { calendar.add_days(@date, -1) }
}

// Adds up each day's forfeits by their cause.
fn losses_in(journal: Journal, grants: [Grant]) -> List<Loss> {
  var lost = Map<(Date, Cause), (Integer, Size)>()
  for entry in journal.entries {
    :forfeit(grant, amount, cause) = entry.movement else continue
    edit so_far = lost.get_or_insert((entry.date, cause), (Integer.from_int(0), grant))
    so_far = (so_far.0.add(amount), max(so_far.1, grant))
  }

  lost.map(((date, cause), (total, newest)) => Loss {
    date,
    cause,
    hours: Fraction(total, journal.denominator),
    granted: grants[newest].date,
  })
}

fn refusals_in(journal: Journal) -> List<Refusal> {
  refused = daily_sums(journal, movement => if movement is :refuse(amount) { amount } else { none })
  refused.map((date, total) => Refusal { date, hours: Fraction(total, journal.denominator) })
}

fn advances_in(journal: Journal) -> List<Advance> {
  advanced =
    daily_sums(journal, movement => if movement is :advance(amount) { amount } else { none })
  repaid = repayment_dates(journal, advanced)
  advanced.map((date, total) => Advance {
    date,
    hours: Fraction(total, journal.denominator),
    repaid: repaid.get(date),
  })
}

// Adds up the amounts that `amount_of` picks out, for each date that has any.
fn daily_sums(journal: Journal, amount_of: fn(Movement) -> Integer?) -> Map<Date, Integer> {
  var sums = Map<Date, Integer>()
  for entry in journal.entries {
    amount = amount_of(entry.movement) else continue
    edit total = sums.get_or_insert(entry.date, Integer.from_int(0))
    total = total.add(amount)
  }

  sums
}

// Gives the date of each advance that's been repaid in full, with the day when it was. Repayments
// go toward the oldest advance until they cover it.
fn repayment_dates(journal: Journal, advanced: Map<Date, Integer>) -> Map<Date, Date> {
  advances = advanced.entry_list()
  var repaid = Map<Date, Date>(), paid = Integer.from_int(0)
  for entry in journal.entries {
    :repay(_, amount) = entry.movement else continue
    paid = paid.add(amount)
    while advances.get(repaid.size) is some(oldest) and paid.compare(oldest.value) >= 0 {
      paid = paid.sub(oldest.value)
      repaid[oldest.key] = entry.date
    }
  }

  repaid
}

spec fn is_sum(whole: Fraction, a: Fraction, b: Fraction, c: Fraction) -> Bool {
  whole.is_ratio(
    a.top() * b.bottom() * c.bottom()
      + b.top() * a.bottom() * c.bottom()
      + c.top() * a.bottom() * b.bottom(),
    a.bottom() * b.bottom() * c.bottom(),
  )
}

proof fn parts_add_up(totals: Totals, taken: Int, expired: Int, remaining: Int, bottom: Int) {
  require bottom > 0, totals.earned.is_ratio(taken + expired + remaining, bottom)
  require totals.taken.is_ratio(taken, bottom), totals.expired.is_ratio(expired, bottom)
  require totals.remaining.is_ratio(remaining, bottom)
  claim is_sum(totals.earned, totals.taken, totals.expired, totals.remaining)
}
