// Exact numbers of any size, for the figures that go to Python and come back from it.
import big { Integer, Nat }

pub data Fraction { numerator: Integer, denominator: Integer } where denominator.sign() > 0

pub const shown_places = 4

// The result is in lowest terms, so that `==` compares values.
pub fn Fraction.new(numerator: Integer, denominator: Integer) -> Fraction {
  require denominator.sign() > 0

  common = numerator.magnitude.gcd(denominator.magnitude).to_integer()
  Fraction { numerator: nearest(numerator, common), denominator: nearest(denominator, common) }
}

pub fn Fraction.whole(number: Int) -> Fraction {
  Fraction { numerator: Integer.from_int(number), denominator: Integer.from_int(1) }
}

// Reads a decimal with no sign, such as 20 or 37.5.
pub fn Fraction.parse(text: Str) -> Fraction? {
  (whole, after_point) = text.cut('.')
  if whole.is_empty() or after_point == "" { return none }
  places = after_point else ""
  digits = try Nat.parse_decimal("{whole}{places}")
  Fraction(digits.to_integer(), power_of_ten(places.size))
}

pub fn Fraction.sign(self) -> Int { @numerator.sign() }

pub fn Fraction.minus(self, other: Fraction) -> Fraction {
  Fraction(
    @numerator.mul(other.denominator).sub(other.numerator.mul(@denominator)),
    @denominator.mul(other.denominator),
  )
}

pub fn Fraction.times(self, other: Fraction) -> Fraction {
  Fraction(@numerator.mul(other.numerator), @denominator.mul(other.denominator))
}

pub fn Fraction.over(self, divisor: Fraction) -> Fraction {
  require divisor.sign() > 0

  Fraction(@numerator.mul(divisor.denominator), @denominator.mul(divisor.numerator))
}

pub fn Fraction.rounded(self, places: Size, rounding: Round = :half_up) -> Fraction {
  Fraction(@scaled(places, rounding), power_of_ten(places))
}

// Writes exactly this many places, as in 1.670.
pub fn Fraction.fixed(self, places: Size, rounding: Round = :half_up) -> Text {
  digits = @scaled(places, rounding).abs().decimal().pad_start(places + 1, '0')
  point = digits.size - places
  sign = if @sign() < 0 { "-" } else { "" }
  if places == 0 { "{sign}{digits}" } else { "{sign}{digits[..point]}.{digits[point..]}" }
}

// A figure that had to be rounded begins with ~, so that nobody takes it for exact.
pub fn Fraction.decimal(self, places: Size = shown_places, rounding: Round = :half_up) -> Text {
  mark = if @rounded(places) == self { "" } else { "~" }
  mark + @fixed(places, rounding).without_trailing_zeros()
}

fn Fraction.scaled(self, places: Size, rounding: Round) -> Integer {
  @numerator.mul(power_of_ten(places)).div_rounded(@denominator, rounding)
    else panic("no denominator is zero")
}

fn power_of_ten(exponent: Size) -> Integer { Integer.from_int(10).pow(exponent) }

fn nearest(dividend: Integer, divisor: Integer) -> Integer {
  dividend.div_rounded(divisor, :half_up) else panic("no denominator is zero")
}
