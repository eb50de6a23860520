// What became of one career's leave: Python's journal, posted to a ledger that checks it.
import big { Integer }
import time { Date }
import ./calendar
import ./career { Career, Measure }
import ./engine { Arithmetic, Engine }
import ./fraction { Fraction }
import ./ledger { Breach, Cause, Entry, Ledger }
import ./policy { Policy }
import ./timeline

pub data Totals { earned: Fraction, taken: Fraction, expired: Fraction, remaining: Fraction }

pub data Loss { date: Date, cause: Cause, hours: Fraction }

// Leave that was asked for and wasn't there.
pub data Refusal { date: Date, hours: Fraction }

data Snapshot { date: Date, totals: Totals }

pub type Account {
  pub readonly ledger: Ledger,
  pub readonly losses: List<Loss> = [],
  pub readonly refusals: List<Refusal> = [],
  denominator: Integer,
  history: List<Snapshot> = [],
}

pub fn Account.new(
  policy: Policy,
  career: Career,
  last_day: Date,
  arithmetic: Arithmetic,
) -> Account {
  journal = Engine.follow(policy, timeline.events(policy, career, last_day), arithmetic)
  var account = Account { ledger: Ledger(), denominator: journal.denominator }
  for entries in journal.entries.chunks_by(entry => entry.date) { account.post_day(entries) }
  if account.ledger.has_overdue_leave(last_day) { fail Breach.wrong_expiry }
  account
}

// Returns the hours at the end of this date.
pub fn Account.on(self, date: Date) -> Totals {
  count = @history.partition_point(snapshot => snapshot.date <= date)
  if count > 0 { return @history[count - 1].totals }
  zero = Fraction.whole(0)
  Totals { earned: zero, taken: zero, expired: zero, remaining: zero }
}

// Returns how much a total grew over these dates, counting both.
pub fn Account.between(self, first: Date, last: Date, measure: Measure) -> Fraction {
  @on(last).of_measure(measure).minus(@on(calendar.add_days(first, -1)).of_measure(measure))
}

// Returns the dates on which anything happened.
pub fn Account.dates(self) -> List<Date> { @history.map(snapshot => snapshot.date) }

// Converts one of the ledger's amounts.
pub fn Account.hours(self, amount: Integer) -> Fraction { Fraction(amount, @denominator) }

pub fn Totals.of_measure(self, measure: Measure) -> Fraction {
  match measure {
    :earned => @earned
    :taken => @taken
    :expired => @expired
    :remaining => @remaining
  }
}

// The cap applies after the day's leave is taken. Other losses happen as the day begins.
pub fn Loss.last_day_to_take(self) -> Date {
  if @cause is :cap { @date } else { calendar.add_days(@date, -1) }
}

fn Account.post_day(edit self, entries: [Entry]) {
  date = entries[0].date
  if @history.last() is some(previous) and previous.date >= date { fail Breach.out_of_order }

  var lost = Map<Cause, Integer>(), refused = Integer.from_int(0)
  for entry in entries {
    @ledger.post(entry)
    match entry.movement {
      :forfeit(_, amount, cause) => {
        edit total = lost.get_or_insert(cause, Integer.from_int(0))
        total = total.add(amount)
      }
      :refuse(amount) => refused = refused.add(amount)
      :earn(_, _) | :spend(_, _) => {}
    }
  }

  for cause, amount in lost { @losses.push(Loss { date, cause, hours: @hours(amount) }) }
  if not refused.is_zero() { @refusals.push(Refusal { date, hours: @hours(refused) }) }
  totals = Totals {
    earned: @hours(@ledger.earned),
    taken: @hours(@ledger.taken),
    expired: @hours(@ledger.expired),
    remaining: @hours(@ledger.remaining),
  }

  @history.push(Snapshot { date, totals })
}
