// Everything that's found out about a handbook.
import time { Date }
import ./advice { Advice }
import ./ambiguity { Ambiguity }
import ./effect { Effect }
import ./handbook { Handbook }
import ./outcome { Outcome }
import ./policy { Policy }
import ./rule { Reading }
import ./verdict

pub data Alternative { reading: Reading, effect: Effect }
pub data AmbiguousRule { assumed: Reading, alternatives: List<Alternative> }

pub data Review {
  outcomes: List<Outcome>,
  advice: List<Advice>,  // One for each outcome.
  ambiguous_rules: List<AmbiguousRule>,
}

pub fn Review.new(book: Handbook, through: Date?) -> Review {
  // An ambiguity is always a finding, even if no career shows a difference.
  claim if succeeds {
    result.ambiguous_rules.is_empty() == ambiguity.find(book.readings).is_empty()
  }

  rules = book.readings.map(reading => reading.rule)
  assumed = Policy(rules)
  outcomes =
    book.careers.map(career => Outcome(assumed, career, outcome.horizon(assumed, career, through)))

  var by_topic = Map<rule.Topic, AmbiguousRule>()
  for found in ambiguity.find(book.readings) {
    edit ambiguous = by_topic.get_or_insert(found.other.rule.topic(), AmbiguousRule {
      assumed: found.assumed,
      alternatives: [],
    })

    other_policy = Policy([found.other.rule] + copy rules)
    ambiguous.alternatives.push(Alternative {
      reading: found.other,
      effect: Effect(outcomes, other_policy),
    })
  }

  advised = outcomes.map(each => Advice(each))
  Review { outcomes, advice: advised, ambiguous_rules: by_topic.values() }
}

pub fn Review.incorrect_examples(self) -> Int {
  @outcomes.flat_map(verdict.judge).count(each => not each.is_correct())
}

pub fn Review.overdrawn_careers(self) -> Int { @outcomes.count(each => each.is_overdrawn()) }

// Shortfalls and forfeits aren't faults, since a sound handbook can have both.
pub fn Review.has_faults(self) -> Bool {
  claim if @ambiguous_rules.size > 0 { result }

  not @ambiguous_rules.is_empty() or @incorrect_examples() > 0 or @overdrawn_careers() > 0
}
