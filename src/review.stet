// Everything that's found out about a handbook.
import time { Date }
import ./handbook { Handbook }
import ./outcome { Outcome }
import ./policy { Policy }
import ./verdict

pub data Review { outcomes: List<Outcome> }

pub fn Review.new(book: Handbook, through: Date?) -> Review {
  rules = book.readings.map(reading => reading.rule)
  assumed = Policy(rules)
  outcomes =
    book.careers.map(career => Outcome(assumed, career, outcome.horizon(assumed, career, through)))
  Review { outcomes }
}

pub fn Review.incorrect_examples(self) -> Int {
  @outcomes.flat_map(verdict.judge).count(each => not each.is_correct())
}

pub fn Review.overdrawn_careers(self) -> Int { @outcomes.count(each => each.is_overdrawn()) }

// Shortfalls and forfeits aren't faults, since a sound handbook can have both.
pub fn Review.has_faults(self) -> Bool { @incorrect_examples() > 0 or @overdrawn_careers() > 0 }
