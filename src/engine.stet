// The calculation, which engine.py makes with Python's fractions and decimal modules.
import big { Integer }
import ./ledger { Entry }
import ./policy { Policy }
import ./timeline { Event }

pub type Arithmetic = exact | payroll

// An entry's amount over the denominator is a number of hours.
pub data Journal { denominator: Integer, entries: List<Entry> } where denominator.sign() > 0

pub port Engine {
  follow(policy: Policy, events: [Event], arithmetic: Arithmetic) readonly -> Journal
}
