// Says whether two rules come to the same thing, however they're worded.
import time { Date }
import ./calendar { MonthDay }
import ./fraction { Fraction }
import ./policy
import ./rule { Edge, Reading, Rule }
import ./wording { Amount }

// What other rules' meanings depend on. If a handbook gives several of either, two rules have to
// agree under each, so that settling one ambiguity can't uncover another.
pub data Basis { day_lengths: List<Fraction>, year_starts: List<MonthDay> }

pub fn Basis.new(readings: [Reading]) -> Basis {
  claim every reading in readings {
    if reading.rule is :day_length(hours) { result.day_lengths.has(hours) }
  }

  claim every hours in result.day_lengths {
    any reading in readings { reading.rule == :day_length(hours) }
  }

  var basis = Basis { day_lengths: [], year_starts: [] }
  for reading in readings {
    if reading.rule is :day_length(hours) { basis.day_lengths.push_unique(hours) }
    if reading.rule is :year_start(day) { basis.year_starts.push_unique(day) }
  }

  if basis.year_starts.is_empty() { basis.year_starts.push(policy.usual_year_start) }
  basis
}

pub fn Basis.agree(self, one: Rule, another: Rule) -> Bool {
  claim if one == another { result }
  claim if result { one.topic() == another.topic() }

  // Rules that state amounts agree just when those are worth the same, and nothing else differs.
  claim if amount_in(one) is some(ours) and amount_in(another) is some(theirs) {
    result == (@are_worth_the_same(ours, theirs) and with_amount(one, theirs) == another)
  }

  // Apart from those, only paydays and deadlines can be worded in two ways.
  claim if amount_in(one) is none and one is not :schedule(:cycle(_, _, _)) | :deadline(_, _) {
    result == (one == another)
  }

  if one == another { return true }
  match (one, another) {
    (:promise(ours, after), :promise(theirs, their_after)) =>
      after == their_after and @same_amount(ours, theirs)
    (:rounding(mode, ours), :rounding(their_mode, theirs)) =>
      mode == their_mode and @same_amount(ours, theirs)
    (:cap(ours, loses), :cap(theirs, they_lose)) =>
      loses == they_lose and @same_amount(ours, theirs)
    (:carryover(ours), :carryover(theirs)) => @same_amount(ours, theirs)
    (:advance(:up_to(ours, counting)), :advance(:up_to(theirs, their_counting))) =>
      counting == their_counting and @same_amount(ours, theirs)
    (:schedule(:cycle(cycle, payday, skips)), :schedule(:cycle(their_cycle, theirs, they_skip))) =>
      (cycle, skips) == (their_cycle, they_skip)
        and time.days_between(payday, theirs) % cycle.days == 0
    (:deadline(day, edge), :deadline(their_day, their_edge)) =>
      @same_deadline((day, edge), (their_day, their_edge))
    else => false
  }
}

fn Basis.same_amount(self, ours: Amount, theirs: Amount) -> Bool {
  claim result == @are_worth_the_same(ours, theirs)

  if ours.unit == theirs.unit { return ours.size.has_same_value(theirs.size) }
  (days, hours) = if ours.unit is :days {
    (ours.size, theirs.size)
  } else {
    (theirs.size, ours.size)
  }

  not @day_lengths.is_empty() and @day_lengths.all(length => is_product(hours, days, length))
}

fn is_product(hours: Fraction, days: Fraction, length: Fraction) -> Bool {
  claim result == hours.is_ratio(days.top() * length.top(), days.bottom() * length.bottom())

  days.times(length).has_same_value(hours)
}

// The end of March 31 is the start of April 1, unless a leave year begins between them. Four years
// in a row have February 29 in every place that it can be.
fn Basis.same_deadline(self, ours: (MonthDay, Edge), theirs: (MonthDay, Edge)) -> Bool {
  @year_starts.all(year_start => [2000, 2001, 2002, 2003].all(year => {
    granted = Date { year, month: 1, day: 1 }
    policy.carried_expiry(ours, year_start, granted)
      == policy.carried_expiry(theirs, year_start, granted)
  }))
}

spec fn amount_in(stated: Rule) -> Amount? {
  match stated {
    :promise(amount, _) | :rounding(_, amount) | :cap(amount, _) | :carryover(amount) => amount
    :advance(:up_to(amount, _)) => amount
    else => none
  }
}

spec fn with_amount(stated: Rule, amount: Amount) -> Rule {
  match stated {
    :promise(_, after) => :promise(amount, after)
    :rounding(mode, _) => :rounding(mode, amount)
    :cap(_, loses) => :cap(amount, loses)
    :carryover(_) => :carryover(amount)
    :advance(:up_to(_, counting)) => :advance(:up_to(amount, counting))
    else => stated
  }
}

spec fn Basis.are_worth_the_same(self, ours: Amount, theirs: Amount) -> Bool {
  match (ours.unit, theirs.unit) {
    (:days, :hours) => @come_to(ours.size, theirs.size)
    (:hours, :days) => @come_to(theirs.size, ours.size)
    else => ours.size.is_ratio(theirs.size.top(), theirs.size.bottom())
  }
}

spec fn Basis.come_to(self, days: Fraction, hours: Fraction) -> Bool {
  @day_lengths.size > 0 and every length in @day_lengths {
    hours.is_ratio(days.top() * length.top(), days.bottom() * length.bottom())
  }
}
