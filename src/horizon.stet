// How far a career is followed.
import time { Date }
import ./advice { Advice }
import ./calendar
import ./career { Career }
import ./outcome { Outcome }
import ./policy { Policy }
import ./weekend

pub fn follow(policy: Policy, career: Career, requested: Date?) -> (Outcome, Advice) {
  end = usual_end(policy, career, requested)
  advised = Advice(policy, career, end)
  may_go_on = requested is none and career.leaving is none and advised.first_due() is none
  if may_go_on and first_due_later(policy, career, end) is some(due) {
    return follow(policy, career, policy.year_start.after(due))
  }

  given = if policy.is_closed_at_weekends {
    weekend.avoided(policy, career, advised, end)
  } else {
    advised
  }

  (Outcome(policy, career, end), given)
}

// This is never short of the career's last line, and by default it's just past the end of the next
// leave year, so that what's lost at that year's end shows.
fn usual_end(policy: Policy, career: Career, requested: Date?) -> Date {
  if career.leaving is some(last_day) { return last_day }
  if requested is some(date) { return max(date, career.last_mentioned) }
  policy.year_start.after(policy.year_start.after(career.last_mentioned))
}

// Looks in the leave years that begin on `first_day`.
fn first_due_later(policy: Policy, career: Career, first_day: Date) -> Date? {
  if not policy.can_forfeit() and career.awards.all(award => award.last_day is none) { return none }

  for years in advice.years_searched {
    var next_year = first_day
    for _ in 0..years { next_year = policy.year_start.after(next_year) }
    due = Advice(policy, career, calendar.add_days(next_year, -1)).first_due() else continue
    return due
  }

  none
}
