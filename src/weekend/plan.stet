// A career's "Take by" rows, while it's being settled which of them get their Fridays.
import time { Date }
import /src/account { Loss }
import /src/advice { Row }
import /src/calendar
import /src/career { Career }
import /src/policy { Policy }

pub data Plan {
  policy: Policy,
  career: Career,
  rows: List<Row>,         // All that are due by `followed_through`, in the order that they're due.
  reported_through: Date,  // The report's last day.
  followed_through: Date,  // This is later, if a Friday could cost leave after the report's end.
}

// Each weekend row begins on its Friday.
pub fn Plan.new(policy: Policy, career: Career, rows: [Row], last_day: Date) -> Plan {
  Plan {
    policy,
    career,
    rows: rows.map(row => on_friday(career, row)),
    reported_through: last_day,
    followed_through: last_day,
  }
}

// Moves a weekend row to its Friday, unless the career hadn't started then.
pub fn on_friday(career: Career, row: Row) -> Row {
  Row { ..row, is_moved: career.start <= calendar.weekday_on_or_before(row.due) < row.due }
}

pub fn Plan.rows_due_by(self, date: Date) -> [Row] {
  @rows[..@rows.partition_point(row => row.due <= date)]
}

// A Friday does no harm unless it comes before the row's leave is granted, or may use room that a
// later absence needs.
pub fn Plan.may_cost_leave(self, row: Row) -> Bool {
  row.is_ahead_of_grant()
    or (row.is_moved and advice.may_crowd_out(@policy, @career, row.take_by()))
}

pub fn Plan.has_doubtful_rows(self) -> Bool { @rows.any(row => @may_cost_leave(row)) }

// Finds a row that's due with the loss and asks for leave before it's granted, preferring the one
// that has the loss's cause.
pub fn Plan.early_row_due_with(self, loss: Loss) -> Size? {
  due = loss.last_day_to_take()
  first = @rows.partition_point(row => row.due < due)
  same_day = @rows_due_by(due)[first..]
  found = same_day.find_where(row => row.is_ahead_of_grant() and row.cause == loss.cause)
    else same_day.find_where(row => row.is_ahead_of_grant())
  found.map(at => first + at)
}

// Rows compete for their Friday's leave and their year's room. This returns the same date for all
// that may compete.
pub fn Plan.pool_of(self, due: Date) -> Date {
  friday = calendar.weekday_on_or_before(due)
  if @policy.limits_advances_yearly() { @policy.year_start.on_or_before(friday) } else { friday }
}

// Returns the latest of the awards' own last days, or the career's start if none has one.
pub fn Plan.last_award_day(self) -> Date {
  @career.awards.filter_map(award => award.last_day).max() else @career.start
}
