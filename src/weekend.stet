// Gives the Friday for leave that's due at a weekend, unless taking it then would lose some.
import time { Date }
import ./account { Loss }
import ./advice { Advice, Row }
import ./calendar
import ./career { Absence, Career }
import ./checkpoint { Checkpoint }
import ./engine { Arithmetic }
import ./fraction { Fraction }
import ./policy { Policy }

pub fn avoided(policy: Policy, career: Career, advised: Advice, last_day: Date) -> Advice {
  // No row is added, dropped or merged, and only its date can change.
  claim if succeeds {
    result.first_loss == advised.first_loss
      and result.rows.size == advised.rows.size
      and every at, row in advised.rows {
        result.rows[at] == Row { ..row, is_moved: result.rows[at].is_moved }
      }
  }

  rows = advised.rows.map(row => on_friday(career, row))
  var plan = Plan { policy, career, rows, reported_through: last_day, followed_through: last_day }
  plan.look_ahead()
  plan.settle()
  plan.restore_fridays()
  Advice {
    ..advised,
    rows: List.filled_by(advised.rows.size, at => {
      Row { ..advised.rows[at], is_moved: plan.rows[at].is_moved }
    }),
  }
}

// Nobody can take leave before their career starts.
fn on_friday(career: Career, row: Row) -> Row {
  Row { ..row, is_moved: career.start <= calendar.weekday_on_or_before(row.due) < row.due }
}

// A career in which each row is taken on the date that it gives.
data Plan {
  policy: Policy,
  career: Career,
  rows: List<Row>,         // All that are due by `followed_through`, in the order that they're due.
  reported_through: Date,  // The report's last day.
  followed_through: Date,  // This is later, if a Friday could cost leave after the report's end.
}

// Which of each row's figures is taken: the calculation's own, or the larger of the two.
type Figure = own | larger

type Checkpoints = Map<(Arithmetic, Figure), Checkpoint>

// How many days past a row's own date its Friday is tried for. Most losses come at once, and nearly
// all by the end of the next leave year.
const days_tried = [0, 2 * 31, 2 * 366]

// A Friday can cost leave after the report's end, so this adds the rows of a longer report.
fn Plan.look_ahead(edit self) {
  if @career.leaving is not none { return }
  for years in advice.years_searched {
    if @shows_every_cost() { break }
    @extend_to(calendar.add_months(@reported_through, 12 * years))
  }

  // That's far enough for the rest of the leave year, and the weekend that follows it.
  if @may_compete_with_later() { @extend_to(calendar.add_days(@followed_through, 366 + 2)) }
}

fn Plan.extend_to(edit self, end: Date) {
  later = Advice(@policy, @career, end).rows.filter(row => row.due > @followed_through)
  @rows += later.map(row => on_friday(@career, row))
  @followed_through = end
}

// Spending the wrong leave shows by an award's own date. Taking an absence's room shows by the next
// row that isn't an award's.
fn Plan.shows_every_cost(self) -> Bool {
  reported = @rows[..@count_due_by(@reported_through)]
  doubtful = reported.first_where(row => @may_cost_leave(row)) else return true
  last_award = @last_award_day()
  if last_award > @followed_through { return false }
  if not advice.may_crowd_out(@policy, @career, doubtful.take_by()) { return true }

  later = @rows.filter(row => row.due > max(last_award, @career.last_mentioned))
  not @policy.can_forfeit()
    or (later.any(row => row.exact.sign() > 0) and later.any(row => row.payroll.sign() > 0))
}

fn Plan.last_award_day(self) -> Date {
  @career.awards.filter_map(award => award.last_day).max() else @career.start
}

// Unless some row asks for leave before it's granted, each has its own leave on its Friday.
fn Plan.may_compete_with_later(self) -> Bool {
  reported = @rows[..@count_due_by(@reported_through)]
  next_pool = @pool_of(calendar.add_days(@followed_through, 1))
  reported.any(row => row.is_ahead_of_grant())
    and reported.any(row => @may_cost_leave(row) and @pool_of(row.due) == next_pool)
}

// Rows compete for their Friday's leave and their year's room. This returns the same date for all
// that may compete.
fn Plan.pool_of(self, due: Date) -> Date {
  friday = calendar.weekday_on_or_before(due)
  if @policy.limits_advances_yearly() { @policy.year_start.on_or_before(friday) } else { friday }
}

// Puts rows back at their weekends until nothing is lost, as nothing is if they're all put back.
fn Plan.settle(edit self) {
  while @rows.any(row => @may_cost_leave(row)) {
    culprits = @culprits()
    if culprits.is_empty() { return }
    for at in culprits { @rows[at].is_moved = false }
  }
}

fn Plan.may_cost_leave(self, row: Row) -> Bool {
  row.is_ahead_of_grant()
    or (row.is_moved and advice.may_crowd_out(@policy, @career, row.take_by()))
}

// Returns the positions of the rows to put back next.
fn Plan.culprits(self) -> List<Size> {
  var found = @blamed_with_or_without_sundays()

  // A report's rows can't rely on the Fridays of those that it doesn't list.
  for end in @ends_to_check() {
    if found.is_empty() and @rows.any(row => row.due > end and row.is_moved) {
      rows = @rows.map(row => Row { ..row, is_moved: row.is_moved and row.due <= end })
      found = Plan { ..copy self, rows }.blamed_with_or_without_sundays()
    }
  }

  // Of the rows that compete, putting back one may be enough.
  found.sort()
  found.dedup_by(at => @pool_of(@rows[at].due))
  found
}

// Besides this report, there's the shortest that lists a row whose Friday may spend the wrong
// leave.
fn Plan.ends_to_check(self) -> List<Date> {
  last_award = @last_award_day()
  var ends = @rows
    .filter(row => row.is_ahead_of_grant() and @may_expire_out_of_turn(row.granted, last_award))
    .map(row => max(row.due, @career.last_mentioned))
  ends.dedup()
  ends.push_unique(@reported_through)
  ends
}

// Leave can expire ahead of older leave only if one of the two is an award with its own date.
fn Plan.may_expire_out_of_turn(self, granted: Date, last_award: Date) -> Bool {
  granted <= min(last_award, @career.last_mentioned)
    or (@policy.expiry(granted) is some(expiry) and expiry <= last_award)
}

fn Plan.blamed_with_or_without_sundays(self) -> List<Size> {
  var found = @blamed_in_any_column()

  // A report that ends on a Saturday lacks the Sunday's rows, so the Saturday's can't rely on them.
  ahead = Set.of(
    @rows
      .filter(row => row.is_ahead_of_grant() and row.due >= @career.last_mentioned)
      .map(row => row.due)
  )
  alone = @rows.map(row => {
    if ahead.has(calendar.add_days(row.due, -1)) { Row { ..row, is_moved: false } } else { row }
  })

  if alone.count(row => row.is_moved) < @rows.count(row => row.is_moved) {
    found += Plan { ..self, rows: alone }.blamed_in_any_column()
  }

  found
}

fn Plan.blamed_in_any_column(self) -> List<Size> {
  @columns().flat_map(((arithmetic, figure)) => @blamed(arithmetic, figure))
}

fn Plan.columns(self) -> List<(Arithmetic, Figure)> {
  // Taking more can only do harm by using up a year's room.
  figures = Figure.all.filter(figure => figure is :own or @policy.limits_advances_yearly())
  figures.flat_map(figure => Arithmetic.all.map(arithmetic => (arithmetic, figure)))
}

fn Plan.absences(self, rows: [Row], arithmetic: Arithmetic, figure: Figure) -> List<Absence> {
  rows.map(row => Absence {
    date: row.take_by(),
    amount: advice.as_printed(@policy, hours_of(row, arithmetic, figure)),
  })
}

// Follows the plan, and blames each loss on the nearest row that could have caused it.
fn Plan.blamed(self, arithmetic: Arithmetic, figure: Figure) -> List<Size> {
  taken = @absences(@rows, arithmetic, figure)
  followed = advice.after_taking(@policy, @career, taken, @followed_through, arithmetic)
  short_days =
    Set.of(followed.advances.map(each => each.date) + followed.refusals.map(each => each.date))
  advice.due_by(followed, @followed_through).filter_map(loss => {
    earlier = @rows[..@count_due_by(loss.last_day_to_take())]

    // Any other loss to the larger figures is one that README.md warns of, on any day of the week.
    if figure is :larger { return same_day_row(earlier, loss) }
    same_day_row(earlier, loss)
      else earlier.find_last_where(row => {
        row.is_ahead_of_grant() or (short_days.has(row.take_by()) and @may_cost_leave(row))
      })
      else earlier.find_last_where(row => row.is_moved)
      else panic("nothing is lost if each row is taken when it's due")
  })
}

fn Plan.count_due_by(self, date: Date) -> Size { @rows.partition_point(row => row.due <= date) }

// A row may have been put back for another's loss. Nearly every loss comes soon after its cause, so
// this checks the whole plan just once, and goes back to check it for each row only if that fails.
fn Plan.restore_fridays(edit self) {
  var hasty = copy self
  while hasty.move_each(checks_whole: false) {}

  if hasty.rows == @rows or hasty.culprits().is_empty() {
    @rows = hasty.rows
  } else {
    while @move_each(checks_whole: true) {}
  }
}

// Moves each row in turn to its Friday, unless leave is then lost. Says whether any moved.
fn Plan.move_each(edit self, checks_whole: Bool) -> Bool {
  var checkpoints = Checkpoints(), has_moved = false
  for at in 0..@rows.size {
    (kept, moved) = (@rows[at], on_friday(@career, @rows[at]))
    if moved.is_moved == kept.is_moved { continue }
    @rows[at] = moved
    if @loses_soon_after(moved, edit checkpoints) or (checks_whole and not @culprits().is_empty()) {
      @rows[at] = kept
    } else {
      has_moved = true
    }
  }

  has_moved
}

// Brings the checkpoints up to the eve of the row's Friday, and follows the plan a little way on.
fn Plan.loses_soon_after(self, row: Row, edit checkpoints: Checkpoints) -> Bool {
  for days in days_tried {
    end = min(calendar.add_days(row.due, days), @followed_through)

    // If that's a Friday, the weekend's rows may be taken on it.
    rows = @rows[..@count_due_by(calendar.add_days(end, 2))]
    for (arithmetic, figure) in @columns() {
      edit from = checkpoints.get_or_insert_by((arithmetic, figure), () => {
        Checkpoint(
          advice.as_if_taken(@policy),
          @career,
          advice.lost_by(@career, @followed_through),
          arithmetic,
        )
      })

      taken = @absences(rows[@count_due_by(from.date)..], arithmetic, figure)
      from.move_to(taken, calendar.add_days(row.take_by(), -1))
      for loss in advice.due_by(from.after_taking(taken, advice.lost_by(@career, end)), end) {
        earlier = @rows[..@count_due_by(loss.last_day_to_take())]
        if figure is :own or same_day_row(earlier, loss) is not none { return true }
      }
    }
  }

  false
}

// Finds a row that's due with the loss and asks too early, preferring the one that has its cause.
fn same_day_row(earlier: [Row], loss: Loss) -> Size? {
  first = earlier.partition_point(row => row.due < loss.last_day_to_take())
  found = earlier[first..].find_where(row => row.is_ahead_of_grant() and row.cause == loss.cause)
    else earlier[first..].find_where(row => row.is_ahead_of_grant())
  found.map(at => first + at)
}

fn hours_of(row: Row, arithmetic: Arithmetic, figure: Figure) -> Fraction {
  is_exact = match figure {
    :own => arithmetic is :exact
    :larger => row.exact.minus(row.payroll).sign() > 0
  }

  if is_exact { row.exact } else { row.payroll }
}
