// Checks a handbook's worked examples against the calculation.
import ./account { Account }
import ./calendar
import ./career { Example }
import ./fraction { Fraction }
import ./outcome { Outcome }
import ./policy { Policy }

// The figures are in the example's own unit.
pub data Verdict { example: Example, exact: Fraction, payroll: Fraction }

pub fn judge(outcome: Outcome) -> List<Verdict> {
  // Each example is judged, by just what the ledgers' entries come to.
  claim result.size == outcome.career.examples.size
  claim every at, judged in result {
    judged.example == outcome.career.examples[at]
      and is_figure_for(judged.exact, outcome.policy, outcome.exact, judged.example)
      and is_figure_for(judged.payroll, outcome.policy, outcome.payroll, judged.example)
  }

  outcome.career.examples.map(example => {
    exact = figure(outcome.policy, outcome.exact, example)
    payroll = figure(outcome.policy, outcome.payroll, example)
    Verdict { example, exact, payroll }
  })
}

pub fn Verdict.is_correct(self) -> Bool {
  // A whole number is correct just if it's exact, and a decimal just if it's right to its places.
  claim if @example.places == 0 {
    result == @exact.is_ratio(@example.stated.size.top(), @example.stated.size.bottom())
  }

  claim if @example.places > 0 {
    result
      == (@example.stated.size.fits_in(@example.places)
        and @exact.rounds_to(@example.stated.size, @example.places))
  }

  agrees(@example, @exact)
}

pub fn Verdict.payroll_agrees(self) -> Bool { agrees(@example, @payroll) }

fn figure(policy: Policy, account: Account, example: Example) -> Fraction {
  claim is_figure_for(result, policy, account, example)

  hours = match example.since {
    some(first) => account.between(first, example.date, example.measure)
    none => account.figure(example.date, example.measure)
  }

  actual = policy.in_unit(hours, example.stated.unit)
  spec top = counted(account, example)
  prove hours.is_ratio(top, account.denominator.value())

  actual
}

// A reader takes 1.67 days for a rounded figure, but 20 days for a promise that 19.99 doesn't keep.
fn agrees(example: Example, actual: Fraction) -> Bool {
  stated = example.stated.size
  if example.places == 0 {
    actual.has_same_value(stated)
  } else {
    actual.prints_as(stated, example.places)
  }
}

spec fn is_figure_for(
  actual: Fraction,
  policy: Policy,
  account: Account,
  example: Example,
) -> Bool {
  top = counted(account, example)
  bottom = account.denominator.value()
  match example.stated.unit {
    :hours => actual.is_ratio(top, bottom)
    :days => actual.is_ratio(top * policy.day_length.bottom(), bottom * policy.day_length.top())
  }
}

// What the entries on the example's dates come to.
spec fn counted(account: Account, example: Example) -> Int {
  earlier = match example.since {
    some(first) => account.history.total(example.measure, calendar.add_days(first, -1))
    none => 0
  }

  account.history.total(example.measure, example.date) - earlier
}
