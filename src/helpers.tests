// Short ways to write values in tests.
import time { Date }
import ./fraction { Fraction }
import ./policy { Policy }
import ./rule

pub fn day(text: Str) -> Date { Date.parse(text) else panic("a test has a bad date") }

pub fn number(text: Str) -> Fraction { Fraction.parse(text) else panic("a test has a bad number") }

pub const basic_rules = """
  promise 20 days a year
  a day is 8 hours
  full time is 40 hours a week
  accrue monthly
  payroll rounds down to 0.01 hours
  """

// These rules come before the basic ones, and so override them.
pub fn policy_with(rules: Str) -> Policy {
  lines = rules.lines() + basic_rules.lines()
  Policy(lines.flat_map(line => rule.readings(1, line)).map(reading => reading.rule))
}
