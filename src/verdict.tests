import ./helpers { career_of, day, full_timer, policy_with }

// Says whether the rules give the example's figure, and whether payroll does.
fn checked(example: Str) -> (Bool, Bool) {
  career = career_of("{full_timer}\n2026-10-05 takes 12 days\n{example}")
  verdicts = judge(Outcome(policy_with("carry over at most 5 days"), career, day("2028-01-01")))
  (verdicts[0].is_correct(), verdicts[0].payroll_agrees())
}

test "a whole number has to be exact" {
  expect checked("2026-12-31 example: earned 20 days") == (true, false)
  expect checked("2026-01-31 example: earned 2 days") == (false, false)
  expect checked("2026-10-05 example: taken 96 hours") == (true, true)
}

test "a decimal is compared at the places that it prints" {
  expect checked("2026-01-31 example: earned 1.67 days") == (true, true)
  expect checked("2026-01-31 example: earned 1.66 days") == (false, false)
  expect checked("2026-01-31 example: earned 1.670 days") == (false, false)
  expect checked("2026-12-31 example: earned 159.96 hours") == (false, true)
}

test "a figure since a date counts that date" {
  expect checked("2027-12-31 example: earned 20 days since 2027-01-31") == (true, false)
  expect checked("2027-12-31 example: earned 20 days since 2027-02-01") == (false, false)
}

test "leave still counts on its last day" {
  expect checked("2026-12-31 example: remaining 8 days") == (true, false)
  expect checked("2027-01-01 example: expired 3 days") == (true, false)
}

test "with no advance rule, nothing is owed and what's held is available" {
  expect checked("2026-10-05 example: owed 0 days") == (true, true)
  expect checked("2026-10-05 example: available 3 days") == (true, false)
}
