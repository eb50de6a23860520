// Date arithmetic. Input is kept far enough from the calendar's ends that none of it can fail.
import time { Date }

const friday = 5

pub type Months = Int where 1 <= it <= 9999
pub type Years = Int where 0 <= it <= 800

// A day that comes round each year. February 29 stands for the last day of February.
pub data MonthDay { month: time.Month, day: time.Day }

pub fn is_supported(date: Date) -> Bool { 1000 <= date.year <= 9000 }

pub fn parse_date(text: Str) -> Date? {
  date = try Date.parse(text)
  if is_supported(date) { date } else { none }
}

pub fn MonthDay.parse(month_name: Str, day: Str) -> MonthDay? {
  index = try time.month_names.find_where(name => name.equals_no_case_ascii(month_name))
  in_leap_year = try Date.of(2000, index + 1, try day.to_int())
  MonthDay { month: in_leap_year.month, day: in_leap_year.day }
}

pub fn MonthDay.on_or_before(self, date: Date) -> Date {
  this_year = @in_year(date.year)
  if this_year <= date { this_year } else { @in_year(date.year - 1) }
}

pub fn MonthDay.on_or_after(self, date: Date) -> Date {
  this_year = @in_year(date.year)
  if this_year >= date { this_year } else { @in_year(date.year + 1) }
}

pub fn MonthDay.after(self, date: Date) -> Date { @on_or_after(add_days(date, 1)) }

fn MonthDay.in_year(self, year: Int) -> Date {
  first = Date.of(year, @month, 1) else panic("dates are far from the calendar's ends")
  first.with_day(@day)
}

// Returns the Friday before a Saturday or a Sunday, and any other date as it is.
pub fn weekday_on_or_before(date: Date) -> Date { add_days(date, min(friday - date.weekday(), 0)) }

pub fn add_days(date: Date, days: Int) -> Date {
  claim time.days_between(date, result) == days

  date.plus_days(days) else panic("dates are far from the calendar's ends")
}

pub fn add_months(date: Date, months: Int) -> Date {
  date.plus_months(months) else panic("dates are far from the calendar's ends")
}
