// Checks a handbook's worked examples against the calculation.
import ./account { Account }
import ./career { Example }
import ./fraction { Fraction }
import ./outcome { Outcome }
import ./policy { Policy }

// The figures are in the example's own unit.
pub data Verdict { example: Example, exact: Fraction, payroll: Fraction }

pub fn judge(outcome: Outcome) -> List<Verdict> {
  outcome.career.examples.map(example => {
    exact = figure(outcome.policy, outcome.exact, example)
    payroll = figure(outcome.policy, outcome.payroll, example)
    Verdict { example, exact, payroll }
  })
}

pub fn Verdict.is_correct(self) -> Bool { agrees(@example, @exact) }

pub fn Verdict.payroll_agrees(self) -> Bool { agrees(@example, @payroll) }

fn figure(policy: Policy, account: Account, example: Example) -> Fraction {
  hours = match example.since {
    some(first) => account.between(first, example.date, example.measure)
    none => account.on(example.date).of_measure(example.measure)
  }

  policy.in_unit(hours, example.stated.unit)
}

// A reader takes 1.67 days for a rounded figure, but 20 days for a promise that 19.99 doesn't keep.
fn agrees(example: Example, actual: Fraction) -> Bool {
  printed = if example.places == 0 { actual } else { actual.rounded(example.places) }
  printed == example.stated.size
}
