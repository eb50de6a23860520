// The leave that someone has to take, and the last dates to take it, in order to lose none.
import time { Date }
import ./account { Account, Loss }
import ./calendar
import ./career { Absence, Career }
import ./engine { Arithmetic }
import ./fraction { Fraction }
import ./ledger { Cause }
import ./notation
import ./policy { Cap, Policy }
import ./wording { Amount }

// How many years past a career's end a loss is looked for in. Most are near, and the short look
// costs a tenth as much.
pub const years_searched = [5, 50]

// The hours that each calculation loses to one cause, if the earlier rows were taken as leave.
pub data Row {
  due: Date,  // The last day on which they can be taken.
  cause: Cause,
  granted: Date,  // When the newest of them were granted.
  exact: Fraction = Fraction.whole(0),
  payroll: Fraction = Fraction.whole(0),
  is_moved: Bool = false,  // Whether it's given the Friday before the weekend when it's due.
} where not is_moved or due.weekday() is 6 | 7

// Returns the date that the report gives.
pub fn Row.take_by(self) -> Date {
  // Nobody is told to take leave after it's lost.
  claim result <= @due

  // A Saturday or a Sunday moves to the Friday just before it, and no other date moves.
  claim if @is_moved and @due.weekday() is 6 | 7 {
    result.weekday() == 5 and time.days_between(result, @due) <= 2
  } else {
    result == @due
  }

  if @is_moved { calendar.weekday_on_or_before(@due) } else { @due }
}

// Says whether some of its leave isn't granted until after the date that it gives.
pub fn Row.is_ahead_of_grant(self) -> Bool { @is_moved and @take_by() < @granted }

// The rows are in the order that they're due.
pub data Advice { first_loss: Date?, rows: List<Row> }

pub fn Advice.new(policy: Policy, career: Career, last_day: Date) -> Advice {
  var rows = Map<(Date, Cause), Row>(), first_loss: Date? = none
  for arithmetic in Arithmetic.all {
    for loss in to_take(policy, career, last_day, arithmetic) {
      first_loss = min(loss.date, first_loss else loss.date)
      due = loss.last_day_to_take()
      edit row =
        rows.get_or_insert((due, loss.cause), Row { due, cause: loss.cause, granted: loss.granted })
      row.granted = max(row.granted, loss.granted)
      match arithmetic {
        :exact => row.exact = loss.hours
        :payroll => row.payroll = loss.hours
      }
    }
  }

  Advice { first_loss, rows: rows.values().sorted_by(row => row.due) }
}

pub fn Advice.first_due(self) -> Date? { @rows.first()?.due }

fn to_take(policy: Policy, career: Career, last_day: Date, arithmetic: Arithmetic) -> List<Loss> {
  var listed = due_by(after_taking(policy, career, [], last_day, arithmetic), last_day)
  first = listed.first() else return listed
  if not may_crowd_out(policy, career, first.last_day_to_take()) { return listed }

  // Each round settles at least the first date on which anything is still lost.
  loop {
    taken = listed.map(loss => Absence {
      date: loss.last_day_to_take(),
      amount: as_printed(policy, loss.hours),
    })

    missed = due_by(after_taking(policy, career, taken, last_day, arithmetic), last_day)
    if missed.is_empty() { return listed }
    listed = topped_up(policy, listed, missed)
  }
}

// A figure is printed rounded up, so taking it can borrow a sliver. Under a yearly limit that
// leaves less room for a later absence, and so less to repay and more to lose.
pub fn may_crowd_out(policy: Policy, career: Career, taken_on: Date) -> Bool {
  policy.limits_advances_yearly() and career.absences.last() is some(last) and last.date > taken_on
}

pub fn as_printed(policy: Policy, hours: Fraction) -> Amount {
  Amount { size: notation.rounded_up(policy.in_unit(hours, policy.unit)), unit: policy.unit }
}

fn topped_up(policy: Policy, listed: [Loss], missed: [Loss]) -> List<Loss> {
  var rows = Map.of(listed, loss => ((loss.date, loss.cause), loss))
  for loss in missed {
    key = (loss.date, loss.cause)
    rows[key] = match rows.get(key) {
      some(row) => Loss {
        ..loss,
        hours: policy.hours(as_printed(policy, row.hours)).plus(loss.hours),
        granted: max(row.granted, loss.granted),
      }
      none => loss
    }
  }

  // The causes are declared in the order that they apply on a day.
  rows.values().sorted_by(loss => (loss.date, Int(loss.cause)))
}

// Follows the career with these absences on top of its own.
pub fn after_taking(
  policy: Policy,
  career: Career,
  taken: [Absence],
  last_day: Date,
  arithmetic: Arithmetic,
) -> Account {
  absences = (career.absences + copy taken).sorted_by(absence => absence.date)
  Account(as_if_taken(policy), Career { ..career, absences }, lost_by(career, last_day), arithmetic)
}

// Taking leave spends what expires soonest, whichever leave the cap would have taken. Expiry and
// the carryover limit go in that order already.
pub fn as_if_taken(policy: Policy) -> Policy {
  Policy { ..policy, cap: policy.cap.map(stated => Cap { ..stated, loses: :soonest_expiring }) }
}

// Leave that's due on a date may be lost the next morning, unless the career has ended.
pub fn lost_by(career: Career, due: Date) -> Date {
  if career.leaving == due { due } else { calendar.add_days(due, 1) }
}

pub fn due_by(followed: Account, last_day: Date) -> List<Loss> {
  followed.losses.filter(loss => loss.last_day_to_take() <= last_day)
}
