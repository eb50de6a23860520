// Gives the Friday for leave that's due at a weekend, unless taking it then would lose some.
import time { Date }
import ./account { Loss }
import ./advice { Advice, Row }
import ./calendar
import ./career { Absence, Career }
import ./engine { Arithmetic }
import ./fraction { Fraction }
import ./policy { Policy }

pub fn avoided(policy: Policy, career: Career, advised: Advice, last_day: Date) -> Advice {
  // No row is added, dropped or merged, and only its date can change.
  claim if succeeds {
    result.first_loss == advised.first_loss
      and result.rows.size == advised.rows.size
      and every at, row in advised.rows {
        result.rows[at] == Row { ..row, avoids_weekend: result.rows[at].avoids_weekend }
      }
  }

  // Nobody can take leave before their career starts.
  rows = advised.rows.map(row => {
    Row { ..row, avoids_weekend: calendar.weekday_on_or_before(row.due) >= career.start }
  })

  var plan = Plan { policy, career, rows, last_day }
  plan.look_ahead()
  plan.settle()
  Advice {
    ..advised,
    rows: List.filled_by(advised.rows.size, at => {
      Row { ..advised.rows[at], avoids_weekend: plan.rows[at].avoids_weekend }
    }),
  }
}

// A career in which each row is taken on the date that it gives.
data Plan { policy: Policy, career: Career, rows: List<Row>, last_day: Date }

// Which of each row's figures is taken: the calculation's own, or the larger of the two.
type Figure = own | larger

// A Friday can cost leave after the report's end, so this adds later rows, on their own dates.
fn Plan.look_ahead(edit self) {
  report_end = @last_day
  for years in advice.years_searched {
    if @shows_every_cost() { return }
    end = calendar.add_months(report_end, 12 * years)
    @rows += Advice(@policy, @career, end).rows.filter(row => row.due > @last_day)
    @last_day = end
  }
}

// Spending the wrong leave shows by an award's own date. Taking an absence's room shows by the next
// row that isn't an award's.
fn Plan.shows_every_cost(self) -> Bool {
  if @career.leaving is not none { return true }
  doubtful = @rows.first_where(row => @may_cost_leave(row)) else return true
  last_award = @career.awards.filter_map(award => award.last_day).max() else @career.start
  if last_award > @last_day { return false }
  if not advice.may_crowd_out(@policy, @career, doubtful.take_by()) { return true }

  later = @rows.filter(row => row.due > max(last_award, @career.last_mentioned))
  not @policy.can_forfeit()
    or (later.any(row => row.exact.sign() > 0) and later.any(row => row.payroll.sign() > 0))
}

// Puts rows back at their weekends until nothing is lost, as nothing is if they're all put back.
fn Plan.settle(edit self) {
  while @rows.any(row => @may_cost_leave(row)) {
    culprits = @culprits()
    if culprits.is_empty() { return }
    for at in culprits { @rows[at].avoids_weekend = false }
  }
}

fn Plan.may_cost_leave(self, row: Row) -> Bool {
  row.is_ahead_of_grant()
    or (row.is_moved() and advice.may_crowd_out(@policy, @career, row.take_by()))
}

// Returns the positions of the rows to put back next.
fn Plan.culprits(self) -> List<Size> {
  var found = @blamed_in_any_column()

  // A report that ends on a Saturday lacks the Sunday's rows, so the Saturday's can't rely on them.
  ahead = Set.of(
    @rows
      .filter(row => row.is_ahead_of_grant() and row.due >= @career.last_mentioned)
      .map(row => row.due)
  )
  alone = @rows.map(row => {
    if ahead.has(calendar.add_days(row.due, -1)) {
      Row { ..row, avoids_weekend: false }
    } else {
      row
    }
  })

  if alone.count(row => row.is_moved()) < @rows.count(row => row.is_moved()) {
    found += Plan { ..self, rows: alone }.blamed_in_any_column()
  }

  // Rows compete for their Friday's leave and their year's room, so one may do without another.
  found.sort()
  found.dedup_by(at => {
    friday = @rows[at].take_by()
    if @policy.limits_advances_yearly() { @policy.year_start.on_or_before(friday) } else { friday }
  })

  found
}

fn Plan.blamed_in_any_column(self) -> List<Size> {
  var found = List<Size>()
  for arithmetic in Arithmetic.all {
    found += @blamed(arithmetic, :own)

    // Taking more can only do harm by using up a year's room.
    if @policy.limits_advances_yearly() { found += @blamed(arithmetic, :larger) }
  }

  found
}

// Follows the plan, and blames each loss on the nearest row that could have caused it.
fn Plan.blamed(self, arithmetic: Arithmetic, figure: Figure) -> List<Size> {
  taken = @rows.map(row => Absence {
    date: row.take_by(),
    amount: advice.as_printed(@policy, hours_of(row, arithmetic, figure)),
  })

  followed = advice.after_taking(@policy, @career, taken, @last_day, arithmetic)
  short_days =
    Set.of(followed.advances.map(each => each.date) + followed.refusals.map(each => each.date))
  advice.due_by(followed, @last_day).filter_map(loss => {
    due = loss.last_day_to_take()
    earlier = @rows[..@rows.partition_point(row => row.due <= due)]

    // Any other loss to the larger figures is one that README.md warns of, on any day of the week.
    if figure is :larger { return same_day_row(earlier, loss) }
    same_day_row(earlier, loss)
      else earlier.find_last_where(row => {
        row.is_ahead_of_grant() or (short_days.has(row.take_by()) and @may_cost_leave(row))
      })
      else earlier.find_last_where(row => row.is_moved())
      else panic("nothing is lost if each row is taken when it's due")
  })
}

// Finds a row that's due with the loss and asks too early, preferring the one that has its cause.
fn same_day_row(earlier: [Row], loss: Loss) -> Size? {
  first = earlier.partition_point(row => row.due < loss.last_day_to_take())
  found = earlier[first..].find_where(row => row.is_ahead_of_grant() and row.cause == loss.cause)
    else earlier[first..].find_where(row => row.is_ahead_of_grant())
  found.map(at => first + at)
}

fn hours_of(row: Row, arithmetic: Arithmetic, figure: Figure) -> Fraction {
  is_exact = match figure {
    :own => arithmetic is :exact
    :larger => row.exact.minus(row.payroll).sign() > 0
  }

  if is_exact { row.exact } else { row.payroll }
}
