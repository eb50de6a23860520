// A row may have been put back for another's loss. This gives each such row its Friday again, if
// moving it alone loses nothing.
import /src/advice { Row }
import /src/calendar
import ./plan { Plan, on_friday }
import ./put_back
import ./trial { Trial }

// Where a loss is looked for, after a row is moved.
type Search = soon_after | anywhere

// How many days past a row's own date count as soon after it. Most losses come at once, and nearly
// all by the end of the next leave year.
const days_tried = [0, 2 * 31, 2 * 366]

// Searching the whole career for each row would take time in the square of its length. So this
// searches it once, after all the moves, and starts again the slow way only if that finds a loss.
pub fn safe_fridays(edit plan: Plan, trials: [Trial]) {
  var draft = copy plan
  while move_each(edit draft, trials, :soon_after) {}

  if draft.rows == plan.rows or put_back.is_safe(draft, trials) {
    plan = draft
  } else {
    while move_each(edit plan, trials, :anywhere) {}
  }
}

// Moves each row in turn to its Friday, unless leave is then lost. Says whether any moved.
fn move_each(edit plan: Plan, trials: [Trial], search: Search) -> Bool {
  var resumed = copy trials, has_moved = false
  for at in 0..plan.rows.size {
    (kept, moved) = (plan.rows[at], on_friday(plan.career, plan.rows[at]))
    if moved.is_moved == kept.is_moved { continue }
    plan.rows[at] = moved
    loses_leave = loses_soon_after(plan, moved, edit resumed)
      or (search is :anywhere and not put_back.is_safe(plan, trials))
    if loses_leave { plan.rows[at] = kept } else { has_moved = true }
  }

  has_moved
}

// Brings the trials up to the eve of the row's Friday, and follows the plan a little way on.
fn loses_soon_after(plan: Plan, row: Row, edit trials: [Trial]) -> Bool {
  for days in days_tried {
    end = min(calendar.add_days(row.due, days), plan.followed_through)
    for edit each in trials {
      each.move_to(plan, calendar.add_days(row.take_by(), -1))
      if not each.run(plan, end).losses.is_empty() { return true }
    }
  }

  false
}
