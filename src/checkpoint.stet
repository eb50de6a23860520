// Follows a career on from a date, so that trying an absence doesn't mean starting it again.
import time { Date }
import ./account { Account }
import ./calendar
import ./career { Absence, Career }
import ./engine { Arithmetic }
import ./policy { Policy }
import ./timeline { Action, Event }

// A career at the end of `date`.
pub type Checkpoint {
  pub readonly date: Date,
  pub readonly arithmetic: Arithmetic,
  policy: Policy,
  events: Frozen<List<Event>>,
  opening: List<Action> = [],  // These bring empty books to where the career stands.
}

// It begins on the eve of the career, and can go as far as `last_day`.
pub fn Checkpoint.new(
  policy: Policy,
  career: Career,
  last_day: Date,
  arithmetic: Arithmetic,
) -> Checkpoint {
  events = Frozen.of(timeline.events(policy, career, last_day))
  Checkpoint { date: calendar.add_days(career.start, -1), policy, arithmetic, events }
}

// Follows the days up to `last_day`, with the absences that fall on them on top of the career's
// own. The account has those days' losses, but its totals aren't the whole career's.
pub fn Checkpoint.after_taking(self, taken: [Absence], last_day: Date) -> Account {
  require @date <= last_day

  first = @events.partition_point(event => event.date <= @date)
  end = @events.partition_point(event => event.date <= last_day)
  var events = @opening.map(action => Event { date: @date, action }) + copy @events[first..end]
  for absence in taken {
    if @date < absence.date <= last_day {
      events.push(Event { date: absence.date, action: :absence(@policy.hours(absence.amount)) })
    }
  }

  events.push(Event { date: last_day, action: :close })
  events.sort_by(event => event.date)
  Account.of(@policy, events, last_day, @arithmetic)
}

pub fn Checkpoint.move_to(edit self, taken: [Absence], date: Date) {
  @opening = reopening(@after_taking(taken, date))
  @date = date
}

// The engine always starts with empty books, so this rebuilds them from actions that it knows.
// Later days go as they would have in the whole career:
// - The debt is an absence, under a limit that just covers it. Nothing is held yet, so all of it is
//   advanced. No day ends with leave both owed and held, so no grant below repays it.
// - The grants are awards, with the same expiry dates and in the same order, so they're spent and
//   expire as they would have. Only a cap that loses the newest leave tells awards from
//   installments, and it never reaches these, since they were within the cap already.
// - The last action sets the limit that leaves the same room as before.
//
// What isn't kept is the earlier totals, and the dates of the grants and the advances.
fn reopening(closed: Account) -> List<Action> {
  books = closed.history.ledger
  debt = closed.closing_debt()
  var actions: List<Action> = [:allow(debt, :at_a_time), :absence(debt)]
  for grant in books.grants {
    if grant.remaining.sign() > 0 {
      actions.push(:award(closed.hours(grant.remaining), grant.expires))
    }
  }

  limit = if books.counting is :at_a_time { books.unused.add(books.owed) } else { books.unused }
  actions.push(:allow(closed.hours(limit), books.counting))
  actions
}
