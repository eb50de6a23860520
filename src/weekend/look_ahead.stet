// A Friday can cost leave after the report's end, or need what a later row needs. So a plan is
// given the rows of a longer report, as far as those can matter.
import time { Date }
import /src/advice { Advice }
import /src/calendar
import ./plan { Plan, on_friday }

pub fn add_later_rows(edit plan: Plan) {
  if plan.career.leaving is not none { return }
  for years in advice.years_searched {
    if shows_every_cost(plan) { break }
    extend(edit plan, calendar.add_months(plan.reported_through, 12 * years))
  }

  // That's far enough for the rest of the leave year, and the weekend that follows it.
  if may_compete_with_later(plan) {
    extend(edit plan, calendar.add_days(plan.followed_through, 366 + 2))
  }
}

fn extend(edit plan: Plan, end: Date) {
  later = Advice(plan.policy, plan.career, end).rows.filter(row => row.due > plan.followed_through)
  plan.rows += later.map(row => on_friday(plan.career, row))
  plan.followed_through = end
}

// Spending the wrong leave shows by an award's own date. Taking an absence's room shows by the next
// row that isn't an award's.
fn shows_every_cost(plan: Plan) -> Bool {
  reported = plan.rows_due_by(plan.reported_through)
  doubtful = reported.first_where(row => plan.may_cost_leave(row)) else return true
  last_award = plan.last_award_day()
  if last_award > plan.followed_through { return false }
  if not advice.may_crowd_out(plan.policy, plan.career, doubtful.take_by()) { return true }

  later = plan.rows.filter(row => row.due > max(last_award, plan.career.last_mentioned))
  not plan.policy.can_forfeit()
    or (later.any(row => row.exact.sign() > 0) and later.any(row => row.payroll.sign() > 0))
}

// Unless some row asks for leave before it's granted, each has its own leave on its Friday.
fn may_compete_with_later(plan: Plan) -> Bool {
  reported = plan.rows_due_by(plan.reported_through)
  next_pool = plan.pool_of(calendar.add_days(plan.followed_through, 1))
  reported.any(row => row.is_ahead_of_grant())
    and reported.any(row => plan.may_cost_leave(row) and plan.pool_of(row.due) == next_pool)
}
