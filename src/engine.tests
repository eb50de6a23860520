// Tries the whole calculation, from a handbook's words to its figures, on generated careers.
import time { Date }
import ./account { Refusal }
import ./fraction { Fraction }
import ./ledger { Cause }
import ./model { modeled, ticks }
import ./samples {
  Borrowing, Bunched, Deadline, Grain, Mode, Offset, Pay, Quarters, Sample, Step, Terms, Week,
  borrower, busy,
}

fn in_hours(count: Int) -> Fraction { Fraction.whole(count).over(Fraction.whole(ticks)) }

fn expect_to_match_model(sample: Sample, arithmetic: Arithmetic) {
  actual = sample.account(arithmetic)
  var losses = List<(Date, Cause, Fraction)>(), refusals = List<Refusal>()
  for offset, expected in modeled(sample, arithmetic) {
    date = sample.date_at(offset)
    totals = actual.on(date)
    expect expected.totals.map(in_hours)
      == [totals.earned, totals.taken, totals.expired, totals.remaining]
    expect actual.figure(date, :owed) == in_hours(expected.owed)
    expect actual.figure(date, :available) == in_hours(expected.available)
    for (cause, count) in expected.lost { losses.push((date, cause, in_hours(count))) }

    if expected.refused > 0 {
      refusals.push(Refusal { date, hours: in_hours(expected.refused) })
    }
  }

  expect actual.losses.map(loss => (loss.date, loss.cause, loss.hours)) == losses
  expect actual.refusals == refusals
}

test "every day's figures match a plain model" (sample: Sample, arithmetic: Arithmetic) {
  set_time_limit(120s)
  expect_to_match_model(sample, arithmetic)
}

test "a career whose awards share their dates matches the model" (
  bunched: Bunched,
  arithmetic: Arithmetic,
) {
  set_time_limit(120s)
  expect_to_match_model(bunched.sample(), arithmetic)
}

test "each way of rounding matches the model" {
  set_time_limit(120s)
  (mode, grain, week) = (each(Mode.all), each(Grain.all), each(Week.all))
  expect_to_match_model(busy(Terms { pay: :monthly, mode, grain, week }), :payroll)
}

// The leave year starts on January 1, February 29, April 6 or December 31.
test "each schedule matches the model, wherever the leave year starts" {
  set_time_limit(120s)
  terms = Terms { pay: each(Pay.all), year_start: each(0, 59, 96, 365), carryover: 60 }
  expect_to_match_model(busy(terms), :exact)
}

// The leave year starts on April 1, and the deadline is February 29, March 31 or April 1.
test "a deadline on either side of the leave year's start matches the model" {
  set_time_limit(120s)
  deadline = Deadline { day: each(59, 90, 91), is_at_end: each(false, true) }
  expect_to_match_model(busy(Terms { pay: :monthly, year_start: 91, deadline }), :exact)
}

// The year's extra payday is 2026-12-31, which is offset 345.
test "a leaver matches the model before, on and after a payday" {
  set_time_limit(120s)
  sample = Sample { ..busy(Terms { pay: each(Pay.all) }), leaves: each(0, 340, 345, 346) }
  expect_to_match_model(sample, :payroll)
}

test "a borrower matches the model under each schedule" {
  set_time_limit(120s)
  advance = each(Borrowing.at_a_time(40), Borrowing.a_year(40), Borrowing.rest_of_year)
  terms = Terms { pay: each(Pay.all), advance, cap: 10, lifetime: 2 }
  expect_to_match_model(borrower(terms), each(Arithmetic.all))
}

test "a career that starts on February 29 matches the model" {
  expect_to_match_model(Sample { ..busy(Terms { pay: :monthly }), start_shift: 770 }, :exact)
}

test "a change in hours alters no figure before it" (
  sample: Sample,
  offset: Offset,
  quarters: Quarters,
  arithmetic: Arithmetic,
) {
  set_time_limit(120s)
  change = Step { offset: offset % (sample.last_offset() + 1), deed: :works(quarters) }
  before = sample.account(arithmetic)
  after = Sample { ..sample, steps: sample.steps + [change] }.account(arithmetic)
  for earlier in -1..change.offset {
    expect after.on(sample.date_at(earlier)) == before.on(sample.date_at(earlier))
    expect after.figure(sample.date_at(earlier), :available)
      == before.figure(sample.date_at(earlier), :available)
  }
}

// Leave is granted in arrears, so the test above can't see the days since the last payday.
test "stopping work partway through a period keeps what its earlier days earned" (
  sample: Sample,
  offset: Offset,
  arithmetic: Arithmetic,
) {
  set_time_limit(120s)
  last = offset % 450  // This leaves time for the next payday, even if it's a year away.
  steps = sample.steps.filter(step => step.offset <= last)
  leaver = Sample { ..sample, leaves: last, steps }
  stayer = Sample {
    ..sample,
    leaves: none,
    steps: steps + [Step { offset: last + 1, deed: :works(0) }],
  }

  expect stayer.account(arithmetic).on(stayer.last_day()).earned
    == leaver.account(arithmetic).on(leaver.last_day()).earned
}
