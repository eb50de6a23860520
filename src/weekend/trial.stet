// Finds the leave that a plan loses, by following the career with each row taken on the date that
// it gives.
import time { Date }
import /src/account { Loss }
import /src/advice { Row }
import /src/calendar
import /src/career { Absence }
import /src/checkpoint { Checkpoint }
import /src/engine { Arithmetic }
import /src/fraction { Fraction }
import ./plan { Plan }

// Which of each row's figures is taken: the calculation's own, or the larger of the two.
type Figure = own | larger

// One way of taking the rows, in one calculation. The days up to its checkpoint are settled.
pub type Trial { figure: Figure, from: Checkpoint }

pub data Findings {
  losses: List<Loss>,
  short_days: Set<Date>,  // When too little was held, so that leave was advanced or refused.
}

// Returns the trials that a plan has to pass, each at the career's start.
pub fn all_for(plan: Plan) -> List<Trial> {
  policy = advice.as_if_taken(plan.policy)
  last_day = advice.lost_by(plan.career, plan.followed_through)
  starts = Arithmetic.all.map(arithmetic => Checkpoint(policy, plan.career, last_day, arithmetic))

  // Taking more can only do harm by using up a year's room.
  figures = Figure.all.filter(figure => figure is :own or policy.limits_advances_yearly())
  figures.flat_map(figure => starts.map(from => Trial { figure, from }))
}

// Finds what the plan loses of the leave that's due after the checkpoint and by `end`.
pub fn Trial.run(self, plan: Plan, end: Date) -> Findings {
  followed = @from.after_taking(@absences(plan, end), advice.lost_by(plan.career, end))

  // Under a yearly limit the larger figures can lose leave on any day of the week, as README.md
  // warns. That counts against a plan only if a row that's due with the loss is taken too early.
  losses = advice.due_by(followed, end)
    .filter(loss => @figure is :own or plan.early_row_due_with(loss) is not none)
  short = followed.advances.map(each => each.date) + followed.refusals.map(each => each.date)
  Findings { losses, short_days: Set.of(short) }
}

// Settles the days up to `date` as the plan has them now, so that later runs start from there.
pub fn Trial.move_to(edit self, plan: Plan, date: Date) {
  if date != @from.date { @from.move_to(@absences(plan, date), date) }
}

// Returns the rows that can be taken after the checkpoint and by `end`. If that's a Friday, they
// include the weekend's.
fn Trial.absences(self, plan: Plan, end: Date) -> List<Absence> {
  settled = plan.rows_due_by(@from.date).size
  plan.rows_due_by(calendar.add_days(end, 2))[settled..].map(row => Absence {
    date: row.take_by(),
    amount: advice.as_printed(plan.policy, @hours_of(row)),
  })
}

fn Trial.hours_of(self, row: Row) -> Fraction {
  is_exact = match @figure {
    :own => @from.arithmetic is :exact
    :larger => row.exact.minus(row.payroll).sign() > 0
  }

  if is_exact { row.exact } else { row.payroll }
}
