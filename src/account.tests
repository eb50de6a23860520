import ./helpers { career_of, day, full_timer, number, policy_with }
import ./ledger { Entry, Movement }
import ./notation { decimal }

fn follow(rules: Str, events: Str, arithmetic: Arithmetic = :exact) -> Account {
  Account(policy_with(rules), career_of("{full_timer}\n{events}"), day("2027-06-01"), arithmetic)
}

fn Account.described_losses(self) -> List<Text> {
  @losses.map(loss => "{loss.last_day_to_take()} {loss.cause.name} {decimal(loss.hours)}")
}

test "twelve installments make the promise exactly, but not once they're rounded" {
  expect follow("", "").on(day("2026-12-31")).earned == number("160")
  expect follow("", "", :payroll).on(day("2026-12-31")).earned == number("159.96")
  expect follow("", "").on(day("2026-01-30")).earned == number("0")
}

test "each kind of rounding settles a tie in its own way" {
  (mode, hours) = each(("half up", "12.5"), ("half even", "12"), ("down", "12"), ("up", "12.5"))
  account = follow("promise 147 hours a year\npayroll rounds {mode} to 0.5 hours", "", :payroll)
  expect account.on(day("2026-01-31")).earned == number(hours)
}

test "half even also rounds a tie up, if that's where the even step is" {
  account = follow("promise 153 hours a year\npayroll rounds half even to 0.5 hours", "", :payroll)
  expect account.on(day("2026-01-31")).earned == number("13")
}

test "a figure just under a tie isn't rounded twice" {
  rules = "promise 146.{"9".repeat(60)} hours a year\npayroll rounds half up to 0.5 hours"
  expect follow(rules, "", :payroll).on(day("2026-01-31")).earned == number("12")
}

test "a newer grant is spent first if it expires sooner" {
  events = "2026-03-01 receives 1 day to use through 2026-03-10\n2026-03-10 takes 6 hours"
  account = follow("leave lasts 24 months", events)
  expect account.described_losses() == ["2026-03-10 deadline 2"]
}

test "leave is lost at the year's end, and again at the deadline" {
  rules = "carry over at most 5 days\ncarried leave expires at the end of March 31"
  account = follow(rules, "2026-08-03 takes 10 days\n2027-03-31 takes 2 days")
  expect account.described_losses() == ["2026-12-31 carryover 40", "2027-03-31 deadline 24"]
  expect account.on(day("2026-12-31")).remaining == number("80")
  expect account.on(day("2027-01-01")).remaining == number("40")
}

test "the cap takes the leave that the rule names" {
  (which, first_grant) = each(("newest leave", "0"), ("leave that expires soonest", "~13.3333"))
  account = follow("cap the balance at 26 days, losing the {which}", "")
  expect account.described_losses() == ["2027-04-30 cap ~5.3333", "2027-05-31 cap ~13.3333"]
  expect decimal(account.hours(account.history.ledger.grants[0].expired)) == first_grant
}

test "leave beyond the balance is refused, and the rest is taken" {
  account = follow("", "2026-12-31 takes 20 days", :payroll)
  expect account.refusals == [Refusal { date: day("2026-12-31"), hours: number("0.04") }]
  expect account.on(day("2026-12-31")).taken == number("159.96")
}

fn entry(date: Str, take movement: Movement) -> Entry { Entry { date: day(date), movement } }

test "a wrong journal from Python is rejected" {
  one = Integer.from_int(1)
  lasting = entry("2026-01-31", :earn(one, none))
  brief = entry("2026-02-28", :earn(one, day("2026-04-01")))
  borrowed: List<Entry> = [
    entry("2026-01-01", :allow(one, :at_a_time)),
    entry("2026-01-01", :advance(one)),
  ]
  cases: List<(List<Entry>, Breach)> = [
    ([lasting, brief, entry("2026-03-01", :spend(0, one))], :not_soonest),
    ([brief], :wrong_expiry),
    ([brief, lasting], :out_of_order),
    (borrowed + [lasting], :not_repaid),
    (borrowed + [lasting, entry("2026-02-01", :repay(0, one))], :not_repaid),
  ]
  for (entries, breach) in cases {
    Engine.follow.answer_next(Journal { denominator: one, entries })
    var found: Breach? = none
    _ = follow("", "") catch Breach(e) { found = e }
    expect found == breach
  }
}
