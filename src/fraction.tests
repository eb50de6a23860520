import ./helpers { ratio }

type Denominator = u16 where it > 0
type Digit = Int where 0 <= it <= 9

test "decimals are read exactly" {
  expect Fraction.parse("37.50") == ratio(75, 2)
  expect Fraction.parse("0.0") == Fraction.whole(0)
  expect Fraction.parse(each("", ".", "1.", ".5", "-1", "+1", "1.2.3", "1e3", "1/2")) is none
}

test "a decimal is written back with the places that it had" (
  whole: u16,
  after_point: List<Digit>,
) {
  places = after_point.map(digit => "{digit}").join("")
  text = if places.is_empty() { "{whole}" } else { "{whole}.{places}" }
  expect Fraction.parse(text)?.fixed(places.size) == text
}

test "arithmetic agrees with whole numbers" (
  a: i16,
  b: Denominator,
  c: Denominator,
  d: Denominator,
) {
  (left, right) = (ratio(a, b), ratio(c, d))
  expect left.minus(right) == ratio(Int(a) * d - Int(c) * b, Int(b) * d)
  expect left.times(right) == ratio(Int(a) * c, Int(b) * d)
  expect left.times(right).over(right) == left
}
