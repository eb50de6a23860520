// The books of one career. Python decides what happens to each grant, but every figure that's
// reported comes from a Ledger, which refuses an entry that would break its rules.
//
// Amounts are numerators over one denominator, which the ledger doesn't need to know.
import big { Integer }
import time { Date }

pub type Cause = deadline | carryover | cap

// What counts against a limit on advances.
pub type Counting =
  | at_a_time  // What's owed.
  | a_year     // All that's been advanced, repaid or not, since the limit was set for the year.

// A grant is named by its position among those that were earned.
pub type Movement =
  | earn(amount: Integer, expires: Date?)
  | spend(grant: Size, amount: Integer)
  | forfeit(grant: Size, amount: Integer, cause: Cause)
  | refuse(amount: Integer)                     // This much leave was asked for and wasn't there.
  | allow(amount: Integer, counting: Counting)  // This replaces the limit on advances.
  | advance(amount: Integer)
  | repay(grant: Size, amount: Integer)

pub data Entry { date: Date, movement: Movement }

// How much it adds to each total.
pub spec fn Entry.earns(self) -> Int {
  if @movement is :earn(amount, _) { amount.value() } else { 0 }
}

pub spec fn Entry.spends(self) -> Int {
  if @movement is :spend(_, amount) { amount.value() } else { 0 }
}

pub spec fn Entry.forfeits(self) -> Int {
  if @movement is :forfeit(_, amount, _) { amount.value() } else { 0 }
}

pub spec fn Entry.advances(self) -> Int {
  if @movement is :advance(amount) { amount.value() } else { 0 }
}

pub spec fn Entry.repays(self) -> Int {
  if @movement is :repay(_, amount) { amount.value() } else { 0 }
}

spec fn Entry.draws_on(self, index: Int) -> Bool {
  match @movement {
    :spend(grant, _) | :forfeit(grant, _, _) | :repay(grant, _) => grant == index
    :earn(_, _) | :refuse(_) | :allow(_, _) | :advance(_) => false
  }
}

pub table Breach           | message: Str {
  not_positive             | "an amount isn't above zero"
  unknown_grant            | "leave came from a grant that doesn't exist"
  overdrawn                | "more came out of a grant than it held"
  not_soonest              | "leave was spent ahead of leave that expires sooner"
  wrong_expiry             | "leave didn't expire on its date"
  refused_with_leave_left  | "leave was refused while some remained"
  refused_with_room_left   | "leave was refused while there was room to advance it"
  advanced_with_leave_left | "leave was advanced while some remained"
  beyond_room              | "more was advanced than there was room for"
  overpaid                 | "more was repaid than was owed"
  not_repaid               | "leave that was held didn't repay what was owed"
  out_of_order             | "the entries aren't in order of date"
}

// `expires` is the first day on which the leave can no longer be taken.
pub data Grant {
  date: Date,
  expires: Date?,
  earned: Integer,
  taken: Integer,
  expired: Integer,
  remaining: Integer,
}

pub type Ledger {
  pub readonly grants: List<Grant>,
  pub readonly earned: Integer,
  pub readonly taken: Integer,
  pub readonly expired: Integer,
  pub readonly remaining: Integer,  // What the grants hold, less what's owed.
  pub readonly owed: Integer,
  pub readonly unused: Integer,  // The limit on advances, less what counts against it.
  pub readonly counting: Counting,
}
  // Leave earned equals leave taken, expired and remaining, in all and for each grant.
  claim @earned.value() == @taken.value() + @expired.value() + @remaining.value()
  claim every grant in @grants {
    grant.earned.value() == grant.taken.value() + grant.expired.value() + grant.remaining.value()
  }
  // Each total is just what the grants and the debt add up to, and no grant is overdrawn.
  claim @earned.value() == @grants.sum(grant => grant.earned.value())
  claim @taken.value() == @grants.sum(grant => grant.taken.value()) + @owed.value()
  claim @expired.value() == @grants.sum(grant => grant.expired.value())
  claim @remaining.value() == @grants.sum(grant => grant.remaining.value()) - @owed.value()
  claim every grant in @grants { grant.remaining.value() >= 0 }
  claim @owed.value() >= 0

fn zero() -> Integer { Integer.from_int(0) }

pub fn Ledger.new() -> Ledger {
  claim result.grants.is_empty()

  Ledger {
    grants: [],
    earned: zero(),
    taken: zero(),
    expired: zero(),
    remaining: zero(),
    owed: zero(),
    unused: zero(),
    counting: :at_a_time,
  }
}

// Returns how much more can be advanced.
pub fn Ledger.room(self) -> Integer {
  claim result.value() == max(@unused.value(), 0)

  if @unused.sign() > 0 { @unused } else { zero() }
}

pub fn Ledger.post(edit self, entry: Entry) {
  // Nothing takes back what was earned.
  claim @earned.value() >= (old @earned).value()

  // No leave is advanced beyond the room, and none is refused while there's room or leave left.
  claim if succeeds { entry.advances() <= (old self).room().value() }
  claim if succeeds and entry.movement is :refuse(_) {
    @room().value() == 0 and every grant in @grants { grant.remaining.value() == 0 }
  }

  // It accepts just the entries that keep the rules, and the others change nothing.
  claim succeeds == (old self).allows(entry)
  claim if fails { self == old self }

  // Spent or advanced leave counts as taken, and forfeited leave as expired. An advance is owed
  // until it's repaid, and isn't taken a second time then.
  claim if succeeds {
    @earned.value() == (old @earned).value() + entry.earns()
      and @taken.value() == (old @taken).value() + entry.spends() + entry.advances()
      and @expired.value() == (old @expired).value() + entry.forfeits()
      and @owed.value() == (old @owed).value() + entry.advances() - entry.repays()
  }

  // An advance uses up the limit, and a repayment restores it only if it's on what's owed.
  claim if succeeds {
    if entry.movement is :allow(limit, counting) {
      @counting == counting
        and @unused.value()
          == limit.value() - (if counting is :at_a_time { @owed.value() } else { 0 })
    } else {
      @counting == old @counting
        and @unused.value()
          == (old @unused).value()
            - entry.advances()
            + (if @counting is :at_a_time { entry.repays() } else { 0 })
    }
  }

  // Leave that's spent, forfeited or repaid comes out of the grant that the entry names, and no
  // other.
  claim if succeeds {
    @grants.size >= (old @grants).size and every at, before in old @grants {
      after = @grants[at]
      if entry.draws_on(at) {
        after.taken.value() == before.taken.value() + entry.spends() + entry.repays()
          and after.expired.value() == before.expired.value() + entry.forfeits()
          and (after.date, after.expires, after.earned)
            == (before.date, before.expires, before.earned)
      } else {
        after == before
      }
    }
  }

  // Earned leave becomes one new grant, with the entry's dates.
  claim if succeeds {
    if entry.movement is :earn(amount, expires) {
      @grants.size == (old @grants).size + 1
        and @grants.last() is some(grant)
        and (grant.date, grant.expires, grant.remaining) == (entry.date, expires, amount)
    } else {
      @grants.size == (old @grants).size
    }
  }

  match entry.movement {
    :earn(amount, expires) => @earn(entry.date, amount, expires)
    :spend(grant, amount) => {
      if @owed.sign() > 0 { fail Breach.not_repaid }
      @spend(entry.date, grant, amount)
    }
    :forfeit(grant, amount, cause) => {
      if @owed.sign() > 0 { fail Breach.not_repaid }
      @forfeit(entry.date, grant, amount, cause)
    }
    :refuse(amount) => {
      if amount.sign() <= 0 { fail Breach.not_positive }
      if @holds_any() { fail Breach.refused_with_leave_left }
      if @unused.sign() > 0 { fail Breach.refused_with_room_left }
    }
    :allow(limit, counting) => {
      @unused = if counting is :at_a_time { limit.sub(@owed) } else { limit }
      @counting = counting
    }
    :advance(amount) => @advance(amount)
    :repay(grant, amount) => @repay(entry.date, grant, amount)
  }
}

spec fn Ledger.allows(self, entry: Entry) -> Bool {
  match entry.movement {
    :earn(amount, _) => amount.value() > 0
    :spend(index, amount) => @owed.value() == 0 and @can_spend(entry.date, index, amount)
    :forfeit(index, amount, :deadline) =>
      @owed.value() == 0 and @holds(index, amount) and @grants[index].expires == entry.date
    :forfeit(index, amount, _) =>
      @owed.value() == 0 and @holds(index, amount) and not @grants[index].has_expired_by(entry.date)
    :refuse(amount) => amount.value() > 0 and @held() == 0 and @unused.value() <= 0
    :allow(_, _) => true
    :advance(amount) => @held() == 0 and 0 < amount.value() <= @unused.value()
    :repay(index, amount) =>
      amount.value() <= @owed.value() and @can_spend(entry.date, index, amount)
  }
}

spec fn Ledger.can_spend(self, date: Date, index: Size, amount: Integer) -> Bool {
  @holds(index, amount) and not @grants[index].has_expired_by(date) and every other in @grants {
    if other.remaining.value() > 0 and other.expires is some(theirs) {
      @grants[index].has_expired_by(theirs)
    }
  }
}

spec fn Ledger.held(self) -> Int { @grants.sum(grant => grant.remaining.value()) }

spec fn Ledger.holds(self, index: Size, amount: Integer) -> Bool {
  index < @grants.size and 0 < amount.value() <= @grants[index].remaining.value()
}

pub spec fn Grant.has_expired_by(self, date: Date) -> Bool {
  @expires is some(expiry) and expiry <= date
}

// Says whether leave is still on the books that should have expired by this date.
pub fn Ledger.has_overdue_leave(self, date: Date) -> Bool {
  claim result
    == any grant in @grants { grant.remaining.value() > 0 and grant.has_expired_by(date) }

  @grants.any(grant => grant.remaining.sign() > 0 and not grant.is_valid_on(date))
}

fn Ledger.earn(edit self, date: Date, amount: Integer, expires: Date?) {
  if amount.sign() <= 0 { fail Breach.not_positive }
  @grants.push(Grant {
    date,
    expires,
    earned: amount,
    taken: zero(),
    expired: zero(),
    remaining: amount,
  })

  @earned = @earned.add(amount)
  @remaining = @remaining.add(amount)
}

fn Ledger.spend(edit self, date: Date, index: Size, amount: Integer) {
  // No leave is spent while other leave that expires sooner is left.
  claim if succeeds {
    every other in old @grants {
      if other.remaining.value() > 0 and other.expires is some(theirs) {
        (old @grants)[index].expires is some(ours) and ours <= theirs
      }
    }
  }

  // Nor is it spent once it has expired.
  claim if succeeds and (old @grants)[index].expires is some(expiry) { date < expiry }

  // The amount comes out of that grant and no other, and counts as taken.
  claim if succeeds {
    @taken.value() == (old @taken).value() + amount.value()
      and @grants.size == (old @grants).size
      and every at, before in old @grants {
        @grants[at].remaining.value()
          == before.remaining.value() - (if at == index { amount.value() } else { 0 })
      }
  }

  @check_holds(index, amount)
  if not @grants[index].is_valid_on(date) { fail Breach.wrong_expiry }
  expires = @grants[index].expires
  if @grants.any(other => other.remaining.sign() > 0 and is_sooner(other.expires, expires)) {
    fail Breach.not_soonest
  }

  edit grant = @grants[index]
  grant.taken = grant.taken.add(amount)
  grant.remaining = grant.remaining.sub(amount)
  @taken = @taken.add(amount)
  @remaining = @remaining.sub(amount)
}

fn Ledger.forfeit(edit self, date: Date, index: Size, amount: Integer, cause: Cause) {
  // Nobody loses leave to a deadline on any day but the deadline's own.
  claim if succeeds and cause is :deadline { (old @grants)[index].expires == date }

  @check_holds(index, amount)
  edit grant = @grants[index]
  is_on_time = if cause is :deadline { grant.expires == date } else { grant.is_valid_on(date) }
  if not is_on_time { fail Breach.wrong_expiry }

  grant.expired = grant.expired.add(amount)
  grant.remaining = grant.remaining.sub(amount)
  @expired = @expired.add(amount)
  @remaining = @remaining.sub(amount)
}

fn Ledger.advance(edit self, amount: Integer) {
  if amount.sign() <= 0 { fail Breach.not_positive }
  if @holds_any() { fail Breach.advanced_with_leave_left }
  if amount.compare(@unused) > 0 { fail Breach.beyond_room }

  @owed = @owed.add(amount)
  @unused = @unused.sub(amount)
  @taken = @taken.add(amount)
  @remaining = @remaining.sub(amount)
}

fn Ledger.repay(edit self, date: Date, index: Size, amount: Integer) {
  if amount.compare(@owed) > 0 { fail Breach.overpaid }
  @spend(date, index, amount)

  // The totals counted this leave when it was advanced.
  @taken = @taken.sub(amount)
  @remaining = @remaining.add(amount)
  @owed = @owed.sub(amount)
  if @counting is :at_a_time { @unused = @unused.add(amount) }
}

fn Ledger.holds_any(self) -> Bool { @remaining.add(@owed).sign() > 0 }

fn Ledger.check_holds(self, index: Size, amount: Integer) {
  if amount.sign() <= 0 { fail Breach.not_positive }
  grant = @grants.get(index) else fail Breach.unknown_grant
  if amount.compare(grant.remaining) > 0 { fail Breach.overdrawn }
}

fn Grant.is_valid_on(self, date: Date) -> Bool { is_sooner(date, @expires) }

// None stands for never.
fn is_sooner(first: Date?, second: Date?) -> Bool {
  date = first else return false
  other = second else return true
  date < other
}
