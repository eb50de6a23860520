// Everything that's found out about a handbook.
import time { Date }
import ./advice { Advice }
import ./ambiguity { Ambiguity }
import ./effect { Effect }
import ./handbook { Handbook }
import ./horizon
import ./outcome { Outcome }
import ./policy { Policy }
import ./rule { Reading, Rule }
import ./verdict

pub data Alternative { reading: Reading, effect: Effect }
pub data AmbiguousRule { assumed: Reading, alternatives: List<Alternative> }

pub data Review {
  outcomes: List<Outcome>,
  advice: List<Advice>,  // One for each outcome.
  ambiguous_rules: List<AmbiguousRule>,
}

pub fn Review.new(book: Handbook, through: Date?) -> Review {
  // An ambiguity is always a finding, even if no career shows a difference.
  claim if succeeds {
    result.ambiguous_rules.is_empty() == ambiguity.find(book.readings).is_empty()
  }

  // None is dropped, even if its rule has others.
  claim if succeeds {
    every found in ambiguity.find(book.readings) {
      any listed in result.ambiguous_rules { listed.offers(found.other) }
    }
  }

  rules = book.rules()
  assumed = Policy(rules)
  var outcomes = List<Outcome>(), all_advice = List<Advice>()
  for career in book.careers {
    (followed, advised) = horizon.follow(assumed, career, through)
    outcomes.push(followed)
    all_advice.push(advised)
  }

  ambiguous_rules = by_rule(ambiguity.find(book.readings), rules, outcomes)
  Review { outcomes, advice: all_advice, ambiguous_rules }
}

fn by_rule(ambiguities: [Ambiguity], rules: [Rule], outcomes: [Outcome]) -> List<AmbiguousRule> {
  claim if succeeds { result.is_empty() == ambiguities.is_empty() }
  claim if succeeds {
    every found in ambiguities {
      any listed in result { listed.offers(found.other) }
    }
  }

  var by_topic = Map<rule.Topic, AmbiguousRule>()
  for at, found in ambiguities {
    invariant every earlier in ambiguities[..at] {
      by_topic.get(earlier.other.rule.topic()) is some(listed) and listed.offers(earlier.other)
    }

    edit ambiguous = by_topic.get_or_insert(found.other.rule.topic(), AmbiguousRule {
      assumed: found.assumed,
      alternatives: [],
    })

    other_policy = Policy([found.other.rule] + copy rules)
    ambiguous.alternatives.push(Alternative {
      reading: found.other,
      effect: Effect(outcomes, other_policy),
    })
  }

  by_topic.values()
}

spec fn AmbiguousRule.offers(self, reading: Reading) -> Bool {
  any other in @alternatives { other.reading == reading }
}

pub fn Review.incorrect_examples(self) -> Int {
  @outcomes.flat_map(verdict.judge).count(each => not each.is_correct())
}

pub fn Review.overdrawn_careers(self) -> Int { @outcomes.count(each => each.is_overdrawn()) }

// Shortfalls and forfeits aren't faults, since a sound handbook can have both.
pub fn Review.has_faults(self) -> Bool {
  claim if @ambiguous_rules.size > 0 { result }

  // Otherwise, a handbook passes just if its examples are correct and no leave is refused.
  claim if @ambiguous_rules.is_empty() {
    result == any each in @outcomes {
      each.exact.refusals.size > 0
        or each.payroll.refusals.size > 0
        or any judged in verdict.judge(each) { not judged.is_correct() }
    }
  }

  not @ambiguous_rules.is_empty() or @incorrect_examples() > 0 or @overdrawn_careers() > 0
}
