// Gives the Friday for leave that's due at a weekend, unless taking it then would lose some.
//
// That's settled in four steps, each with its module in weekend/:
// 1. `plan` moves every weekend row to its Friday. That's all, unless some Friday could do harm.
// 2. `look_ahead` adds a longer report's rows, if the harm could come after this report's end.
// 3. `put_back` blames each loss on a row, and returns that row to its weekend, until none is lost.
// 4. `restore` gives back the Fridays that turn out not to have been at fault.
//
// The last two ask `trial` what a plan loses, and `shorter` which other reports to try it in.
import time { Date }
import ./advice { Advice, Row }
import ./career { Career }
import ./policy { Policy }
import ./weekend/look_ahead
import ./weekend/plan { Plan }
import ./weekend/put_back
import ./weekend/restore
import ./weekend/trial

pub fn avoided(policy: Policy, career: Career, advised: Advice, last_day: Date) -> Advice {
  // No row is added, dropped or merged, and only its date can change.
  claim if succeeds {
    result.first_loss == advised.first_loss
      and result.rows.size == advised.rows.size
      and every at, row in advised.rows {
        result.rows[at] == Row { ..row, is_moved: result.rows[at].is_moved }
      }
  }

  var plan = Plan(policy, career, advised.rows, last_day)
  look_ahead.add_later_rows(edit plan)
  if plan.has_doubtful_rows() {
    trials = trial.all_for(plan)
    put_back.until_safe(edit plan, trials)
    restore.safe_fridays(edit plan, trials)
  }

  Advice {
    ..advised,
    rows: List.filled_by(advised.rows.size, at => {
      Row { ..advised.rows[at], is_moved: plan.rows[at].is_moved }
    }),
  }
}
