// A ledger that remembers its totals at the end of each day.
import big { Integer }
import time { Date }
import ./career { Measure }
import ./ledger { Breach, Counting, Entry, Ledger }

pub data Figures {
  earned: Integer,
  taken: Integer,
  expired: Integer,
  remaining: Integer,
  owed: Integer,
  room: Integer,
}

data Snapshot { date: Date, figures: Figures }

pub type History {
  pub readonly ledger: Ledger,
  pub readonly entries: ProofOnly<List<Entry>>,  // All that the ledger has accepted.
  snapshots: List<Snapshot>,
}
  claim @ledger.earned.value() == @entries.sum(entry => entry.earns())
  claim @ledger.taken.value() == @entries.sum(entry => entry.spends() + entry.advances())
  claim @ledger.expired.value() == @entries.sum(entry => entry.forfeits())
  claim @ledger.owed.value() == @entries.sum(entry => entry.advances() - entry.repays())
  claim @ledger.unused.value() == allowance_after(@entries).unused
  claim @ledger.counting == allowance_after(@entries).counting
  claim every entry in @entries {
    @snapshots.size > 0 and @snapshots[0].date <= entry.date <= @snapshots[@snapshots.size - 1].date
  }
  claim every snapshot in @snapshots {
    @snapshots[0].date <= snapshot.date <= @snapshots[@snapshots.size - 1].date
  }
  // A snapshot is right for each date up to the next one.
  claim every at, snapshot in @snapshots {
    every date: Date {
      if snapshot.date <= date and (at == @snapshots.size - 1 or date < @snapshots[at + 1].date) {
        snapshot.figures.add_up(@entries, date)
      }
    }
  }

// What the entries up to the end of this date come to.
pub spec fn History.total(self, measure: Measure, date: Date) -> Int {
  total_of(@entries, measure, date)
}

spec fn total_of(entries: [Entry], measure: Measure, date: Date) -> Int {
  earned = entries.sum(entry => if entry.date <= date { entry.earns() } else { 0 })
  taken =
    entries.sum(entry => if entry.date <= date { entry.spends() + entry.advances() } else { 0 })
  expired = entries.sum(entry => if entry.date <= date { entry.forfeits() } else { 0 })
  match measure {
    :earned => earned
    :taken => taken
    :expired => expired
    :remaining => earned - taken - expired
    :owed => owed_in(entries, date)
    :available => earned - taken - expired + owed_in(entries, date) + room_in(entries, date)
  }
}

// The latest limit on advances, and how much of it is unused.
spec data Allowance { unused: Int, counting: Counting }

spec fn allowance_after(entries: [Entry]) -> Allowance {
  last = entries.last() else return Allowance { unused: 0, counting: :at_a_time }
  earlier = entries[..entries.size - 1]
  if last.movement is :allow(limit, counting) {
    owed = earlier.sum(entry => entry.advances() - entry.repays())
    return Allowance {
      unused: limit.value() - (if counting is :at_a_time { owed } else { 0 }),
      counting,
    }
  }

  before = allowance_after(earlier)
  restored = if before.counting is :at_a_time { last.repays() } else { 0 }
  Allowance { unused: before.unused - last.advances() + restored, counting: before.counting }
}

// The entries are in order of date.
spec fn room_in(entries: [Entry], date: Date) -> Int {
  claim if entries.all(entry => entry.date > date) { result == 0 }

  last = entries.last() else return 0
  if last.date > date { return room_in(entries[..entries.size - 1], date) }
  max(allowance_after(entries).unused, 0)
}

spec fn owed_in(entries: [Entry], date: Date) -> Int {
  entries.sum(entry => if entry.date <= date { entry.advances() - entry.repays() } else { 0 })
}

pub spec fn Figures.add_up(self, entries: [Entry], date: Date) -> Bool {
  opaque
  @earned.value() == total_of(entries, :earned, date)
    and @taken.value() == total_of(entries, :taken, date)
    and @expired.value() == total_of(entries, :expired, date)
    and @remaining.value() == total_of(entries, :remaining, date)
    and @owed.value() == owed_in(entries, date)
    and @room.value() == room_in(entries, date)
}

pub fn Figures.of_measure(self, measure: Measure) -> Integer {
  match measure {
    :earned => @earned
    :taken => @taken
    :expired => @expired
    :remaining => @remaining
    :owed => @owed
    :available => @remaining.add(@owed).add(@room)
  }
}

pub fn History.of(entries: [Entry]) -> History {
  claim if succeeds { result.entries == entries }

  // Nobody ends a day both owing leave and holding some.
  claim if succeeds {
    every date: Date {
      owed = owed_in(entries, date)
      owed == 0 or total_of(entries, :remaining, date) + owed == 0
    }
  }

  var history = History { ledger: Ledger(), entries: proof_only([]), snapshots: [] }
  for entry in entries { history.post(entry) }

  if history.snapshots.any(snapshot => snapshot.figures.owes_and_holds()) { fail Breach.not_repaid }
  prove every date: Date {
    owed = owed_in(entries, date)
    owed == 0 or total_of(entries, :remaining, date) + owed == 0
  } by {
    prove history.on(date).add_up(entries, date)
    prove not history.on(date).owes_and_holds()
  }

  history
}

// Returns the totals at the end of this date.
pub fn History.on(self, date: Date) -> Figures {
  claim result.add_up(@entries, date)

  count = @snapshots.partition_point(snapshot => snapshot.date <= date)
  if count > 0 { @snapshots[count - 1].figures } else { figures_of(Ledger()) }
}

// Returns the dates on which anything happened.
pub fn History.dates(self) -> List<Date> { @snapshots.map(snapshot => snapshot.date) }

fn History.post(edit self, entry: Entry) {
  claim if succeeds { @entries == old @entries + [entry] }

  latest = @snapshots.last()?.date
  if latest is some(date) and date > entry.date { fail Breach.out_of_order }
  @ledger.post(entry)
  prove every date: Date {
    if entry.date <= date { figures_of(@ledger).add_up(@entries + [entry], date) }
  } by {
    all_counted(@entries + [entry], date)
  }

  proof later_entry_is_ignored(@entries, entry)
  @entries = proof_only(@entries + [entry])
  if latest == entry.date { _ = @snapshots.pop() }
  prove every at, snapshot in @snapshots {
    every date: Date {
      if snapshot.date <= date < entry.date
          and (at == @snapshots.size - 1 or date < @snapshots[at + 1].date) {
        snapshot.figures.add_up(@entries, date)
      }
    }
  }

  prove every snapshot in @snapshots { snapshot.date <= entry.date }
  @snapshots.push(Snapshot { date: entry.date, figures: figures_of(@ledger) })
}

fn figures_of(books: Ledger) -> Figures {
  Figures {
    earned: books.earned,
    taken: books.taken,
    expired: books.expired,
    remaining: books.remaining,
    owed: books.owed,
    room: books.room(),
  }
}

fn Figures.owes_and_holds(self) -> Bool {
  not @owed.is_zero() and not @remaining.add(@owed).is_zero()
}

proof fn all_counted(entries: [Entry], date: Date) {
  require every entry in entries { entry.date <= date }
  claim total_of(entries, :earned, date) == entries.sum(entry => entry.earns())
  claim total_of(entries, :taken, date) == entries.sum(entry => entry.spends() + entry.advances())
  claim total_of(entries, :expired, date) == entries.sum(entry => entry.forfeits())
  claim owed_in(entries, date) == entries.sum(entry => entry.advances() - entry.repays())
}

proof fn later_entry_is_ignored(entries: [Entry], later: Entry) {
  claim every date: Date {
    every figures: Figures {
      if date < later.date and figures.add_up(entries, date) {
        figures.add_up(entries + [later], date)
      }
    }
  }
}
