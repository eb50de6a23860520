import ./helpers { ratio }

test "only a rounded figure is marked" {
  expect decimal(ratio(200, 1)) == "200"
  expect decimal(ratio(200, 1), 0) == "200"
  expect decimal(ratio(0, 1)) == "0"
  expect decimal(ratio(-1, 80)) == "-0.0125"
  expect decimal(ratio(5, 3)) == "~1.6667"
  expect decimal(ratio(1, 8), 2) == "~0.13"
}

test "rounding up changes only a figure that isn't exact" {
  expect decimal(ratio(4, 3), rounding: :ceiling) == "~1.3334"
  expect decimal(ratio(1, 1_000_000), rounding: :ceiling) == "~0.0001"
  expect decimal(ratio(1, 80), rounding: :ceiling) == "0.0125"
}

test "a figure that would pass for a whole number gets more places" {
  expect decimal(ratio(1, 1_000_000)) == "0.000001"
  expect decimal(ratio(-1, 300_000_000)) == "~-0.000000003"
  expect decimal(ratio(4_999_901, 1_000_000), rounding: :ceiling) == "~4.99991"

  // A half goes away from 0, which is toward the whole number on one side only.
  expect decimal(ratio(5_000_005, 1_000_000)) == "~5.00001"
  expect decimal(ratio(4_999_995, 1_000_000)) == "4.999995"
}

test "two figures that straddle a half are told apart long before their gap shows" {
  sign = each(1, -1)
  (below, above) = (ratio(sign * 1234549999, 10.pow(10)), ratio(sign * 1234550001, 10.pow(10)))
  expect places_to_tell_apart(below, above) == 5 and places_to_tell_apart(above, below) == 5
  expect decimal(below, 6) == decimal(above, 6)
}
