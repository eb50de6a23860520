// Careers that take more leave than they have.
import server/scenarios { CommandResult }
import ./command { check }

with scenarios

test "taking the promised leave overdraws payroll's balance" {
  ended = check(events: "2026-12-31 takes 20 days")
  expect ended.exit_code == 1 and ended.stdout.contains("2026-12-31                 0       0.005")
}

test "leave that only payroll's rounding covers is overdrawn too" {
  ended = check(events: "2026-12-31 takes 20.01 days", changed: "payroll rounds up to 0.01 hours")
  expect ended.exit_code == 1
    and ended.stdout.contains("2026-12-31              0.01           0\n")
}

test "a sliver beyond the balance is overdrawn, and its size is shown" {
  ended = check(
    "carry over at most 0 days",
    "2026-12-31 takes 16.6667 days",
    "--through 2026-12-31",
    starts: "2026-03-01 works 40 hours a week",
  )
  expected = """
    Ann, 2026-03-01 to 2026-12-31, in days

      Leave year from  By the rules  By payroll  Shortfall  Accumulated
      2026-01-01           ~16.6667     16.6625    ~0.0042      ~0.0042

      On 2026-12-31    Earned     Taken  Expired  Remaining
      By the rules   ~16.6667  ~16.6667        0          0
      By payroll      16.6625   16.6625        0          0

      No leave is lost by 2026-12-31.

      OVERDRAWN: takes more leave than the balance holds.
      Not covered on  By the rules  By payroll
      2026-12-31          ~0.00003      0.0042

    0 ambiguous rules, 0 incorrect examples, 1 overdrawn career.
    """
  expect ended == CommandResult { exit_code: 1, stdout: "{expected}\n" }
}
