import ./career { Measure }
import ./digits { Places, is_exact, last_place_units, shown, written }
import ./engine { Arithmetic }
import ./helpers { career_of, day, full_timer, policy_with }
import ./model { Day, modeled, ticks, ticks_a_day, total_at }
import ./officer { reviewed }
import ./report { write }
import ./samples { Offset, Sample }
import ./wording { Unit }

// Says whether the rules give the example's figure, and whether payroll does.
fn checked(example: Str) -> (Bool, Bool) {
  career = career_of("{full_timer}\n2026-10-05 takes 12 days\n{example}")
  verdicts = judge(Outcome(policy_with("carry over at most 5 days"), career, day("2028-01-01")))
  (verdicts[0].is_correct(), verdicts[0].payroll_agrees())
}

test "an example's whole number has to be exact" {
  expect checked("2026-12-31 example: earned 20 days") == (true, false)
  expect checked("2026-01-31 example: earned 2 days") == (false, false)
  expect checked("2026-10-05 example: taken 96 hours") == (true, true)
}

test "an example's decimal is compared at the places that it prints" {
  expect checked("2026-01-31 example: earned 1.67 days") == (true, true)
  expect checked("2026-01-31 example: earned 1.66 days") == (false, false)
  expect checked("2026-01-31 example: earned 1.670 days") == (false, false)
  expect checked("2026-12-31 example: earned 159.96 hours") == (false, true)
}

test "a figure since a date counts that date" {
  expect checked("2027-12-31 example: earned 20 days since 2027-01-31") == (true, false)
  expect checked("2027-12-31 example: earned 20 days since 2027-02-01") == (false, false)
}

test "leave still counts on its last day" {
  expect checked("2026-12-31 example: remaining 8 days") == (true, false)
  expect checked("2027-01-01 example: expired 3 days") == (true, false)
}

test "with no advance rule, nothing is owed and what's held is available" {
  expect checked("2026-10-05 example: owed 0 days") == (true, true)
  expect checked("2026-10-05 example: available 3 days") == (true, false)
}

type Slip = Int where -1 <= it <= 1

// An example that prints the rules' figure or payroll's, and is off by `slip` in its last place.
data Printed {
  offset: Offset,
  days_back: Offset?,
  measure: Measure,
  unit: Unit,
  places: Places,
  source: Arithmetic,
  slip: Slip,
}

// An example's line, and what the report should say about it.
data Case { line: Text, verdict: Text, is_correct: Bool }

fn Printed.worked_out(self, sample: Sample, line: Int, exact: [Day], payroll: [Day]) -> Case {
  last = @offset % (sample.last_offset() + 1)
  first = if @measure is :remaining | :owed | :available {
    none
  } else {
    @days_back.map(back => last - back)
  }

  eve = (first else 0) - 1
  owed = total_at(exact, last, @measure) - total_at(exact, eve, @measure)
  paid = total_at(payroll, last, @measure) - total_at(payroll, eve, @measure)
  size = if @unit is :days { ticks_a_day(sample.terms) } else { ticks }
  stated =
    (last_place_units(if @source is :exact { owed } else { paid }, size, @places) + @slip).abs()
  [by_rules, by_payroll] = [owed, paid].map(count => {
    last_place_units(count, size, @places) == stated and (@places > 0 or is_exact(count, size, 0))
  }) else panic("there are two figures")

  since = first.map(offset => " since {sample.date_at(offset)}") else ""
  words = "{@measure.name} {written(stated, @places)} {@unit.name}{since}"
  (rules_give, payroll_gives) =
    (shown(owed, size, max(@places, 4)), shown(paid, size, max(@places, 4)))
  detail = match (by_rules, by_payroll) {
    (true, true) => ""
    (true, false) => "    But payroll gives {payroll_gives}.\n"
    (false, true) => "    That's payroll's figure. The rules give {rules_give}.\n"
    (false, false) => "    The rules give {rules_give}, and payroll gives {payroll_gives}.\n"
  }

  status = if by_rules { "Correct" } else { "INCORRECT" }
  date = sample.date_at(last)
  Case {
    line: "{date} example: {words}",
    verdict: "  {status}: line {line}, {words}, as of {date}.\n{detail}",
    is_correct: by_rules,
  }
}

test "each example is quoted as it's written, and is correct just if the model gives it" (
  sample: Sample,
  printed: List<Printed>,
) {
  set_time_limit(120s)
  (exact, payroll) = (modeled(sample, :exact), modeled(sample, :payroll))
  first_line = sample.text().lines().size + 1
  cases = List.filled_by(
    printed.size,
    at => printed[at].worked_out(sample, first_line + at, exact, payroll),
  )
  report = write(reviewed(sample, cases.map(each => each.line)), false)
  for each in cases { expect report.contains(each.verdict) }
  expect report.count("But payroll gives")
    == cases.count(each => each.verdict.contains("But payroll"))
  expect report.contains(", {cases.count(each => not each.is_correct)} incorrect example")
}
