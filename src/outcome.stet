// A career calculated twice under one policy: exactly, and as payroll rounds it.
import time { Date }
import ./account { Account }
import ./career { Career }
import ./engine { Arithmetic }
import ./policy { Policy }

pub data Outcome {
  policy: Policy,
  career: Career,
  last_day: Date,
  exact: Account,
  payroll: Account,
}

pub fn Outcome.new(policy: Policy, career: Career, last_day: Date) -> Outcome {
  exact = Account(policy, career, last_day, :exact)
  payroll = Account(policy, career, last_day, :payroll)
  Outcome { policy, career, last_day, exact, payroll }
}

pub fn Outcome.account(self, arithmetic: Arithmetic) -> read Account {
  match arithmetic {
    :exact => @exact
    :payroll => @payroll
  }
}

pub fn Outcome.is_overdrawn(self) -> Bool {
  not @exact.refusals.is_empty() or not @payroll.refusals.is_empty()
}

pub fn Outcome.has_advances(self) -> Bool {
  not @exact.advances.is_empty() or not @payroll.advances.is_empty()
}
