// The leave that someone has to take, and the last dates to take it, in order to lose none.
import time { Date }
import ./account { Account, Loss }
import ./calendar
import ./career { Career }
import ./engine { Arithmetic }
import ./policy { Cap, Policy }

// Each loss is what would go if the earlier ones had been taken as leave.
pub data Advice { exact: List<Loss>, payroll: List<Loss> }

pub fn Advice.new(policy: Policy, career: Career, last_day: Date) -> Advice {
  Advice {
    exact: to_take(policy, career, last_day, :exact),
    payroll: to_take(policy, career, last_day, :payroll),
  }
}

// Returns the first "Take by" date in either calculation.
pub fn Advice.first_due(self) -> Date? {
  (@exact + @payroll).map(loss => loss.last_day_to_take()).min()
}

fn to_take(policy: Policy, career: Career, last_day: Date, arithmetic: Arithmetic) -> List<Loss> {
  // Taking leave spends what expires soonest, whichever leave the cap would have taken. Expiry
  // and the carryover limit go in that order already.
  cap = policy.cap.map(stated => Cap { ..stated, loses: :soonest_expiring })

  // Leave that's due on the last day may be lost the next morning, unless the career has ended.
  through = career.leaving else calendar.add_days(last_day, 1)
  Account(Policy { ..policy, cap }, career, through, arithmetic).losses
    .filter(loss => loss.last_day_to_take() <= last_day)
}
