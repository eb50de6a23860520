// The words that rules and careers have in common.
import time { Date }
import ./calendar { MonthDay }
import ./fraction { Fraction }

// What's wrong with the officer's file, in words that say how to mend it.
pub data Mistake { message: Text, line: Int? = none }

// Gives the mistake this line, unless it already has a more exact one.
pub fn Mistake.at(self, line: Int) -> Mistake { Mistake { ..self, line: @line else line } }

pub type Unit = days | hours
pub data Amount { size: Fraction, unit: Unit }

// Capitals and commas don't matter.
pub fn normalize(line: Str) -> Text {
  line.lower_ascii().replace(",", " ").words().list().join(" ")
}

pub fn number(word: Str) -> Fraction {
  Fraction.parse(word) else fail Mistake { message: "'{word}' isn't a number such as 20 or 37.5" }
}

pub fn positive(word: Str) -> Fraction {
  size = number(word)
  if size.sign() == 0 { fail Mistake { message: "the number has to be above zero" } }
  size
}

pub fn unit(word: Str) -> Unit {
  match word {
    "day" | "days" => :days
    "hour" | "hours" => :hours
    else => fail Mistake { message: "'{word}' should be days or hours" }
  }
}

pub fn amount(size: Str, unit_word: Str) -> Amount {
  Amount { size: number(size), unit: unit(unit_word) }
}

pub fn date(word: Str) -> Date {
  calendar.parse_date(word) else fail Mistake {
    message: "'{word}' isn't a date such as 2027-03-31, in the years 1000 to 9000",
  }
}

pub fn month_day(month: Str, day: Str) -> MonthDay {
  MonthDay.parse(month, day)
    else fail Mistake { message: "'{month} {day}' isn't a day such as March 31" }
}
