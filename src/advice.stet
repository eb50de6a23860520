// The leave that someone has to take, and the last dates to take it, in order to lose none.
import ./account { Account, Loss }
import ./calendar
import ./engine { Arithmetic }
import ./outcome { Outcome }
import ./policy { Cap, Policy }

// Each loss is what would go if the earlier ones had been taken as leave.
pub data Advice { exact: List<Loss>, payroll: List<Loss> }

pub fn Advice.new(outcome: Outcome) -> Advice {
  Advice { exact: to_take(outcome, :exact), payroll: to_take(outcome, :payroll) }
}

fn to_take(outcome: Outcome, arithmetic: Arithmetic) -> List<Loss> {
  // Taking leave spends what expires soonest, whichever leave the cap would have taken. Expiry
  // and the carryover limit go in that order already.
  cap = outcome.policy.cap.map(stated => Cap { ..stated, loses: :soonest_expiring })

  // Leave that's due on the last day may be lost the next morning, unless the career has ended.
  through = outcome.career.leaving else calendar.add_days(outcome.last_day, 1)
  Account(Policy { ..outcome.policy, cap }, outcome.career, through, arithmetic).losses
    .filter(loss => loss.last_day_to_take() <= outcome.last_day)
}
