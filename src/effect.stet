// What another reading of an ambiguous rule would change for the sample careers.
import time { Date }
import ./career { Measure }
import ./engine { Arithmetic }
import ./fraction { Fraction }
import ./outcome { Outcome }
import ./policy { Policy }
import ./verdict { Verdict }

// The figures are in hours, since the length of a day may be what's in doubt.
pub data Difference {
  career: Text,
  date: Date,
  arithmetic: Arithmetic,
  measure: Measure,
  assumed: Fraction,
  other: Fraction,
}

pub data Effect {
  differences: List<Difference> = [],  // The first in each career that has any.
  overturned: List<Verdict> = [],      // The examples' new verdicts, where they change.
}

pub fn Effect.new(outcomes: [Outcome], other_policy: Policy) -> Effect {
  var effect = Effect {}
  for assumed in outcomes {
    other = Outcome(other_policy, assumed.career, assumed.last_day)
    firsts = Arithmetic.all.filter_map(arithmetic => first_difference(assumed, other, arithmetic))
    if firsts.min_by(difference => difference.date) is some(first) {
      effect.differences.push(first)
    }

    before = verdict.judge(assumed)
    for index, after in verdict.judge(other) {
      if after.is_correct() != before[index].is_correct() { effect.overturned.push(after) }
    }
  }

  effect
}

fn first_difference(assumed: Outcome, other: Outcome, arithmetic: Arithmetic) -> Difference? {
  ours = assumed.account(arithmetic)
  theirs = other.account(arithmetic)
  for date in (ours.dates() + theirs.dates()).sorted() {
    measure = career.totals.first_where(
      each => ours.figure(date, each) != theirs.figure(date, each)
    ) else continue
    return Difference {
      career: assumed.career.name,
      date,
      arithmetic,
      measure,
      assumed: ours.figure(date, measure),
      other: theirs.figure(date, measure),
    }
  }

  none
}
