import ./helpers { day, number, policy_with }

test "amounts are kept in hours, and the first rule on a topic wins" {
  policy = policy_with(
    "promise 200 hours a year after 5 years\ncarry over at most 2 days\na day is 7.5 hours"
  )
  expect policy.tiers
    == [Tier { after: 0, yearly: number("150") }, Tier { after: 5, yearly: number("200") }]
  expect policy.carryover == number("15")
  expect policy.in_unit(number("15"), :days) == number("2")
}

test "a missing rule is named" {
  expect Policy([]) fails Mistake {
    message: "the handbook needs a rule such as 'promise 20 days a year'",
    ..,
  }
}

test "carried leave expires in the leave year after its own" {
  policy =
    policy_with("the leave year starts on April 1\ncarried leave expires at the end of June 30")
  expect policy.expiry(day("2026-03-31")) == day("2026-07-01")
  expect policy.expiry(day("2026-04-01")) == day("2027-07-01")
}

test "the earlier of a lifetime and a deadline applies" {
  policy = policy_with("leave lasts 6 months\ncarried leave expires at the start of March 31")
  expect policy.expiry(day("2026-08-31")) == day("2027-03-01")
  expect policy.expiry(day("2026-12-31")) == day("2027-03-31")
  expect policy_with("").expiry(day("2026-12-31")) is none
}
