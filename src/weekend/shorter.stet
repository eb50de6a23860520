// `--through` mustn't change a row's date, so a row can't rely on the Friday of one that a shorter
// report lacks. This gives the versions of a plan in which such rows are left on their own dates.
import time { Date }
import /src/advice { Row }
import /src/calendar
import ./plan { Plan }

// Returns the last days of the reports to try: the whole plan's, that of the shortest report to
// list each row whose Friday may spend the wrong leave, and this report's.
pub fn ends(plan: Plan) -> List<Date> {
  last_award = plan.last_award_day()
  var sooner = plan.rows
    .filter(row => row.is_ahead_of_grant() and may_expire_out_of_turn(plan, row, last_award))
    .map(row => max(row.due, plan.career.last_mentioned))
  sooner.dedup()
  sooner.push_unique(plan.reported_through)

  // A report that lists every moved row is no different from the whole plan.
  last_moved = plan.rows.last_where(row => row.is_moved)?.due else plan.career.start
  [plan.followed_through] + sooner.filter(end => end < last_moved)
}

// Returns the plan as a report that ends on `end` has it. A report can also end on any Saturday
// from the career's last line on, so a second version lacks the Sundays that a Saturday may rely
// on.
pub fn versions(plan: Plan, end: Date) -> List<Plan> {
  listed = lacking(plan, row => row.due > end)
  next_days = Set.of(
    listed.rows
      .filter(row => row.is_ahead_of_grant() and row.due >= plan.career.last_mentioned)
      .map(row => calendar.add_days(row.due, 1))
  )
  without_sundays = lacking(listed, row => next_days.has(row.due))
  if without_sundays.rows == listed.rows { [listed] } else { [listed, without_sundays] }
}

fn lacking(plan: Plan, is_unlisted: fn(Row) -> Bool) -> Plan {
  rows = plan.rows.map(row => Row { ..row, is_moved: row.is_moved and not is_unlisted(row) })
  Plan { ..plan, rows }
}

// Leave can expire ahead of older leave only if one of the two is an award with its own date.
fn may_expire_out_of_turn(plan: Plan, row: Row, last_award: Date) -> Bool {
  row.granted <= min(last_award, plan.career.last_mentioned)
    or (plan.policy.expiry(row.granted) is some(expiry) and expiry <= last_award)
}
