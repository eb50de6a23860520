// Gives the Friday for leave that's due at a weekend, unless taking it then would lose some.
import time { Date }
import ./advice { Advice, Row }
import ./calendar
import ./career { Absence, Career }
import ./checkpoint { Checkpoint }
import ./engine { Arithmetic }
import ./fraction { Fraction }
import ./policy { Policy }
import ./weekend/look_ahead
import ./weekend/plan { Plan, on_friday }

pub fn avoided(policy: Policy, career: Career, advised: Advice, last_day: Date) -> Advice {
  // No row is added, dropped or merged, and only its date can change.
  claim if succeeds {
    result.first_loss == advised.first_loss
      and result.rows.size == advised.rows.size
      and every at, row in advised.rows {
        result.rows[at] == Row { ..row, is_moved: result.rows[at].is_moved }
      }
  }

  var plan = Plan(policy, career, advised.rows, last_day)
  look_ahead.add_later_rows(edit plan)
  settle(edit plan)
  restore_fridays(edit plan)
  Advice {
    ..advised,
    rows: List.filled_by(advised.rows.size, at => {
      Row { ..advised.rows[at], is_moved: plan.rows[at].is_moved }
    }),
  }
}

// Which of each row's figures is taken: the calculation's own, or the larger of the two.
type Figure = own | larger

type Checkpoints = Map<(Arithmetic, Figure), Checkpoint>

// How many days past a row's own date its Friday is tried for. Most losses come at once, and nearly
// all by the end of the next leave year.
const days_tried = [0, 2 * 31, 2 * 366]

// Puts rows back at their weekends until nothing is lost, as nothing is if they're all put back.
fn settle(edit plan: Plan) {
  while plan.rows.any(row => plan.may_cost_leave(row)) {
    culprits = culprits(plan)
    if culprits.is_empty() { return }
    for at in culprits { plan.rows[at].is_moved = false }
  }
}

// Returns the positions of the rows to put back next.
fn culprits(plan: Plan) -> List<Size> {
  var found = blamed_with_or_without_sundays(plan)

  // A report's rows can't rely on the Fridays of those that it doesn't list.
  for end in ends_to_check(plan) {
    if found.is_empty() and plan.rows.any(row => row.due > end and row.is_moved) {
      rows = plan.rows.map(row => Row { ..row, is_moved: row.is_moved and row.due <= end })
      found = blamed_with_or_without_sundays(Plan { ..copy plan, rows })
    }
  }

  // Of the rows that compete, putting back one may be enough.
  found.sort()
  found.dedup_by(at => plan.pool_of(plan.rows[at].due))
  found
}

// Besides this report, there's the shortest that lists a row whose Friday may spend the wrong
// leave.
fn ends_to_check(plan: Plan) -> List<Date> {
  last_award = plan.last_award_day()
  var ends = plan.rows
    .filter(
      row => row.is_ahead_of_grant() and may_expire_out_of_turn(plan, row.granted, last_award)
    )
    .map(row => max(row.due, plan.career.last_mentioned))
  ends.dedup()
  ends.push_unique(plan.reported_through)
  ends
}

// Leave can expire ahead of older leave only if one of the two is an award with its own date.
fn may_expire_out_of_turn(plan: Plan, granted: Date, last_award: Date) -> Bool {
  granted <= min(last_award, plan.career.last_mentioned)
    or (plan.policy.expiry(granted) is some(expiry) and expiry <= last_award)
}

fn blamed_with_or_without_sundays(plan: Plan) -> List<Size> {
  var found = blamed_in_any_column(plan)

  // A report that ends on a Saturday lacks the Sunday's rows, so the Saturday's can't rely on them.
  ahead = Set.of(
    plan.rows
      .filter(row => row.is_ahead_of_grant() and row.due >= plan.career.last_mentioned)
      .map(row => row.due)
  )
  alone = plan.rows.map(row => {
    if ahead.has(calendar.add_days(row.due, -1)) { Row { ..row, is_moved: false } } else { row }
  })

  if alone.count(row => row.is_moved) < plan.rows.count(row => row.is_moved) {
    found += blamed_in_any_column(Plan { ..plan, rows: alone })
  }

  found
}

fn blamed_in_any_column(plan: Plan) -> List<Size> {
  columns(plan).flat_map(((arithmetic, figure)) => blamed(plan, arithmetic, figure))
}

fn columns(plan: Plan) -> List<(Arithmetic, Figure)> {
  // Taking more can only do harm by using up a year's room.
  figures = Figure.all.filter(figure => figure is :own or plan.policy.limits_advances_yearly())
  figures.flat_map(figure => Arithmetic.all.map(arithmetic => (arithmetic, figure)))
}

fn absences(plan: Plan, rows: [Row], arithmetic: Arithmetic, figure: Figure) -> List<Absence> {
  rows.map(row => Absence {
    date: row.take_by(),
    amount: advice.as_printed(plan.policy, hours_of(row, arithmetic, figure)),
  })
}

// Follows the plan, and blames each loss on the nearest row that could have caused it.
fn blamed(plan: Plan, arithmetic: Arithmetic, figure: Figure) -> List<Size> {
  taken = absences(plan, plan.rows, arithmetic, figure)
  followed = advice.after_taking(plan.policy, plan.career, taken, plan.followed_through, arithmetic)
  short_days =
    Set.of(followed.advances.map(each => each.date) + followed.refusals.map(each => each.date))
  advice.due_by(followed, plan.followed_through).filter_map(loss => {
    earlier = plan.rows_due_by(loss.last_day_to_take())

    // Any other loss to the larger figures is one that README.md warns of, on any day of the week.
    if figure is :larger { return plan.early_row_due_with(loss) }
    plan.early_row_due_with(loss)
      else earlier.find_last_where(row => {
        row.is_ahead_of_grant() or (short_days.has(row.take_by()) and plan.may_cost_leave(row))
      })
      else earlier.find_last_where(row => row.is_moved)
      else panic("nothing is lost if each row is taken when it's due")
  })
}

// A row may have been put back for another's loss. Nearly every loss comes soon after its cause, so
// this checks the whole plan just once, and goes back to check it for each row only if that fails.
fn restore_fridays(edit plan: Plan) {
  var hasty = copy plan
  while move_each(edit hasty, checks_whole: false) {}

  if hasty.rows == plan.rows or culprits(hasty).is_empty() {
    plan.rows = hasty.rows
  } else {
    while move_each(edit plan, checks_whole: true) {}
  }
}

// Moves each row in turn to its Friday, unless leave is then lost. Says whether any moved.
fn move_each(edit plan: Plan, checks_whole: Bool) -> Bool {
  var checkpoints = Checkpoints(), has_moved = false
  for at in 0..plan.rows.size {
    (kept, moved) = (plan.rows[at], on_friday(plan.career, plan.rows[at]))
    if moved.is_moved == kept.is_moved { continue }
    plan.rows[at] = moved
    if loses_soon_after(plan, moved, edit checkpoints)
        or (checks_whole and not culprits(plan).is_empty()) {
      plan.rows[at] = kept
    } else {
      has_moved = true
    }
  }

  has_moved
}

// Brings the checkpoints up to the eve of the row's Friday, and follows the plan a little way on.
fn loses_soon_after(plan: Plan, row: Row, edit checkpoints: Checkpoints) -> Bool {
  for days in days_tried {
    end = min(calendar.add_days(row.due, days), plan.followed_through)

    // If that's a Friday, the weekend's rows may be taken on it.
    rows = plan.rows_due_by(calendar.add_days(end, 2))
    for (arithmetic, figure) in columns(plan) {
      edit from = checkpoints.get_or_insert_by((arithmetic, figure), () => {
        Checkpoint(
          advice.as_if_taken(plan.policy),
          plan.career,
          advice.lost_by(plan.career, plan.followed_through),
          arithmetic,
        )
      })

      taken = absences(plan, rows[plan.rows_due_by(from.date).size..], arithmetic, figure)
      from.move_to(taken, calendar.add_days(row.take_by(), -1))
      for loss in advice.due_by(from.after_taking(taken, advice.lost_by(plan.career, end)), end) {
        if figure is :own or plan.early_row_due_with(loss) is not none { return true }
      }
    }
  }

  false
}

fn hours_of(row: Row, arithmetic: Arithmetic, figure: Figure) -> Fraction {
  is_exact = match figure {
    :own => arithmetic is :exact
    :larger => row.exact.minus(row.payroll).sign() > 0
  }

  if is_exact { row.exact } else { row.payroll }
}
