// Short ways to write values in tests.
import big { Integer }
import time { Date }
import ./career { Career }
import ./fraction { Fraction }
import ./handbook
import ./policy { Policy }

pub fn day(text: Str) -> Date { Date.parse(text) else panic("a test has a bad date") }

pub fn number(text: Str) -> Fraction { Fraction.parse(text) else panic("a test has a bad number") }

pub fn ratio(top: Int, bottom: Int) -> Fraction {
  Fraction(Integer.from_int(top), Integer.from_int(bottom))
}

pub const basic_rules = """
  promise 20 days a year
  a day is 8 hours
  full time is 40 hours a week
  accrue monthly
  payroll rounds down to 0.01 hours
  """

// These rules come before the basic ones, and so override them if they're fully worded.
pub fn policy_with(rules: Str) -> Policy {
  Policy(handbook.parse("{rules}\n{basic_rules}").rules())
}

pub fn career_of(events: Str) -> Career { handbook.parse("career Ann\n{events}").careers[0] }

pub const full_timer = "2026-01-01 works 40 hours a week"
