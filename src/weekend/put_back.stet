// Puts rows back at their weekends, for the leave that their Fridays would lose.
import time { Date }
import /src/account { Loss }
import ./plan { Plan }
import ./shorter
import ./trial { Trial }

// This ends, since nothing is lost once every row is put back.
pub fn until_safe(edit plan: Plan, trials: [Trial]) {
  while plan.has_doubtful_rows() {
    found = culprits(plan, trials)
    if found.is_empty() { return }
    for at in found { plan.rows[at].is_moved = false }
  }
}

pub fn is_safe(plan: Plan, trials: [Trial]) -> Bool { culprits(plan, trials).is_empty() }

// Returns the positions of the rows to put back next. There are some just if leave is lost.
fn culprits(plan: Plan, trials: [Trial]) -> List<Size> {
  for end in shorter.ends(plan) {
    var found = shorter.versions(plan, end).flat_map(version => blamed(version, trials))
    if found.is_empty() { continue }

    // Of the rows that compete, putting back one may be enough.
    found.sort()
    found.dedup_by(at => plan.pool_of(plan.rows[at].due))
    return found
  }

  []
}

fn blamed(plan: Plan, trials: [Trial]) -> List<Size> {
  trials.flat_map(each => {
    found = each.run(plan, plan.followed_through)
    found.losses.map(loss => nearest_cause(plan, loss, found.short_days))
  })
}

// Returns the position of the nearest row whose Friday could have caused the loss.
fn nearest_cause(plan: Plan, loss: Loss, short_days: Set<Date>) -> Size {
  earlier = plan.rows_due_by(loss.last_day_to_take())
  plan.early_row_due_with(loss)
    else earlier.find_last_where(row => {
      row.is_ahead_of_grant() or (short_days.has(row.take_by()) and plan.may_cost_leave(row))
    })
    else earlier.find_last_where(row => row.is_moved)
    else panic("nothing is lost if each row is taken when it's due")
}
