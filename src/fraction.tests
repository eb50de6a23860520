type Denominator = u16 where it > 0
type Digit = Int where 0 <= it <= 9

fn ratio(top: Int, bottom: Int) -> Fraction {
  Fraction(Integer.from_int(top), Integer.from_int(bottom))
}

test "decimals are read exactly" {
  expect Fraction.parse("37.50") == ratio(75, 2)
  expect Fraction.parse("0.0") == Fraction.whole(0)
  expect Fraction.parse(each("", ".", "1.", ".5", "-1", "+1", "1.2.3", "1e3", "1/2")) is none
}

test "only a rounded figure is marked" {
  expect ratio(200, 1).decimal() == "200"
  expect ratio(200, 1).decimal(0) == "200"
  expect ratio(0, 1).decimal() == "0"
  expect ratio(-1, 80).decimal() == "-0.0125"
  expect ratio(5, 3).decimal() == "~1.6667"
  expect ratio(1, 8).decimal(2) == "~0.13"
}

test "rounding up changes only a figure that isn't exact" {
  expect ratio(4, 3).decimal(rounding: :ceiling) == "~1.3334"
  expect ratio(1, 1_000_000).decimal(rounding: :ceiling) == "~0.0001"
  expect ratio(1, 80).decimal(rounding: :ceiling) == "0.0125"
}

test "a figure that would pass for a whole number gets more places" {
  expect ratio(1, 1_000_000).decimal() == "0.000001"
  expect ratio(-1, 300_000_000).decimal() == "~-0.000000003"
  expect ratio(4_999_901, 1_000_000).decimal(rounding: :ceiling) == "~4.99991"

  // A half goes away from 0, which is toward the whole number on one side only.
  expect ratio(5_000_005, 1_000_000).decimal() == "~5.00001"
  expect ratio(4_999_995, 1_000_000).decimal() == "4.999995"
}

test "a decimal is written back with the places that it had" (
  whole: u16,
  after_point: List<Digit>,
) {
  places = after_point.map(digit => "{digit}").join("")
  text = if places.is_empty() { "{whole}" } else { "{whole}.{places}" }
  expect Fraction.parse(text)?.fixed(places.size) == text
}

test "arithmetic agrees with whole numbers" (
  a: i16,
  b: Denominator,
  c: Denominator,
  d: Denominator,
) {
  (left, right) = (ratio(a, b), ratio(c, d))
  expect left.minus(right) == ratio(Int(a) * d - Int(c) * b, Int(b) * d)
  expect left.times(right) == ratio(Int(a) * c, Int(b) * d)
  expect left.times(right).over(right) == left
}
