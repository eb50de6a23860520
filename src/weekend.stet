// Gives the Friday for leave that's due at a weekend, unless taking it then would lose some.
import time { Date }
import ./advice { Advice, Row }
import ./calendar
import ./career { Career }
import ./policy { Policy }
import ./account { Loss }
import ./weekend/shorter
import ./weekend/trial { Trial }
import ./weekend/look_ahead
import ./weekend/plan { Plan, on_friday }

pub fn avoided(policy: Policy, career: Career, advised: Advice, last_day: Date) -> Advice {
  // No row is added, dropped or merged, and only its date can change.
  claim if succeeds {
    result.first_loss == advised.first_loss
      and result.rows.size == advised.rows.size
      and every at, row in advised.rows {
        result.rows[at] == Row { ..row, is_moved: result.rows[at].is_moved }
      }
  }

  var plan = Plan(policy, career, advised.rows, last_day)
  look_ahead.add_later_rows(edit plan)
  if plan.rows.any(row => plan.may_cost_leave(row)) {
    trials = trial.all_for(plan)
    settle(edit plan, trials)
    restore_fridays(edit plan, trials)
  }

  Advice {
    ..advised,
    rows: List.filled_by(advised.rows.size, at => {
      Row { ..advised.rows[at], is_moved: plan.rows[at].is_moved }
    }),
  }
}

// How many days past a row's own date its Friday is tried for. Most losses come at once, and nearly
// all by the end of the next leave year.
const days_tried = [0, 2 * 31, 2 * 366]

// Puts rows back at their weekends until nothing is lost, as nothing is if they're all put back.
fn settle(edit plan: Plan, trials: [Trial]) {
  while plan.rows.any(row => plan.may_cost_leave(row)) {
    found = culprits(plan, trials)
    if found.is_empty() { return }
    for at in found { plan.rows[at].is_moved = false }
  }
}

// Returns the positions of the rows to put back next, or none if the plan loses nothing.
fn culprits(plan: Plan, trials: [Trial]) -> List<Size> {
  for end in shorter.ends(plan) {
    var found = shorter.versions(plan, end).flat_map(version => blamed(version, trials))
    if found.is_empty() { continue }

    // Of the rows that compete, putting back one may be enough.
    found.sort()
    found.dedup_by(at => plan.pool_of(plan.rows[at].due))
    return found
  }

  []
}

fn blamed(plan: Plan, trials: [Trial]) -> List<Size> {
  trials.flat_map(each => {
    found = each.run(plan, plan.followed_through)
    found.losses.map(loss => nearest_cause(plan, loss, found.short_days))
  })
}

// Returns the position of the nearest row whose Friday could have caused the loss.
fn nearest_cause(plan: Plan, loss: Loss, short_days: Set<Date>) -> Size {
  earlier = plan.rows_due_by(loss.last_day_to_take())
  plan.early_row_due_with(loss)
    else earlier.find_last_where(row => {
      row.is_ahead_of_grant() or (short_days.has(row.take_by()) and plan.may_cost_leave(row))
    })
    else earlier.find_last_where(row => row.is_moved)
    else panic("nothing is lost if each row is taken when it's due")
}

// A row may have been put back for another's loss. Nearly every loss comes soon after its cause, so
// this checks the whole plan just once, and goes back to check it for each row only if that fails.
fn restore_fridays(edit plan: Plan, trials: [Trial]) {
  var hasty = copy plan
  while move_each(edit hasty, trials, checks_whole: false) {}

  if hasty.rows == plan.rows or culprits(hasty, trials).is_empty() {
    plan.rows = hasty.rows
  } else {
    while move_each(edit plan, trials, checks_whole: true) {}
  }
}

// Moves each row in turn to its Friday, unless leave is then lost. Says whether any moved.
fn move_each(edit plan: Plan, trials: [Trial], checks_whole: Bool) -> Bool {
  var moving = copy trials, has_moved = false
  for at in 0..plan.rows.size {
    (kept, moved) = (plan.rows[at], on_friday(plan.career, plan.rows[at]))
    if moved.is_moved == kept.is_moved { continue }
    plan.rows[at] = moved
    if loses_soon_after(plan, moved, edit moving)
        or (checks_whole and not culprits(plan, trials).is_empty()) {
      plan.rows[at] = kept
    } else {
      has_moved = true
    }
  }

  has_moved
}

// Brings the trials up to the eve of the row's Friday, and follows the plan a little way on.
fn loses_soon_after(plan: Plan, row: Row, edit trials: [Trial]) -> Bool {
  for days in days_tried {
    end = min(calendar.add_days(row.due, days), plan.followed_through)
    for edit each in trials {
      each.move_to(plan, calendar.add_days(row.take_by(), -1))
      if not each.run(plan, end).losses.is_empty() { return true }
    }
  }

  false
}
