// Exact numbers of any size, for the figures that go to Python and come back from it.
part proofs/fraction

import big { Integer, Nat }

pub data Fraction { numerator: Integer, denominator: Integer } where denominator.sign() > 0

pub spec fn Fraction.top(self) -> Int { @numerator.value() }

pub spec fn Fraction.bottom(self) -> Int { @denominator.value() }

// Says that its value is `top` over `bottom`.
pub spec fn Fraction.is_ratio(self, top: Int, bottom: Int) -> Bool {
  @top() * bottom == top * @bottom()
}

// The result is in lowest terms, so that `==` compares values.
pub fn Fraction.new(numerator: Integer, denominator: Integer) -> Fraction {
  require denominator.sign() > 0
  claim result.is_ratio(numerator.value(), denominator.value())

  common = numerator.magnitude.gcd(denominator.magnitude).to_integer()
  Fraction { numerator: divided(numerator, common), denominator: divided(denominator, common) }
}

pub fn Fraction.whole(number: Int) -> Fraction {
  Fraction { numerator: Integer.from_int(number), denominator: Integer.from_int(1) }
}

// Reads a decimal with no sign, such as 20 or 37.5.
pub fn Fraction.parse(text: Str) -> Fraction? {
  (whole, after_point) = text.cut('.')
  if whole.is_empty() or after_point == "" { return none }
  places = after_point else ""
  digits = try Nat.parse_decimal("{whole}{places}")
  Fraction(digits.to_integer(), power_of_ten(places.size))
}

pub fn Fraction.sign(self) -> Int { @numerator.sign() }

// Lowest terms aren't proved, so code that has a claim to keep compares with this and not `==`.
pub fn Fraction.has_same_value(self, other: Fraction) -> Bool {
  claim result == @is_ratio(other.top(), other.bottom())

  @numerator.mul(other.denominator).compare(other.numerator.mul(@denominator)) == 0
}

pub fn Fraction.plus(self, other: Fraction) -> Fraction {
  Fraction(
    @numerator.mul(other.denominator).add(other.numerator.mul(@denominator)),
    @denominator.mul(other.denominator),
  )
}

pub fn Fraction.minus(self, other: Fraction) -> Fraction {
  claim result.is_ratio(
    @top() * other.bottom() - other.top() * @bottom(),
    @bottom() * other.bottom(),
  )

  Fraction(
    @numerator.mul(other.denominator).sub(other.numerator.mul(@denominator)),
    @denominator.mul(other.denominator),
  )
}

pub fn Fraction.times(self, other: Fraction) -> Fraction {
  claim result.is_ratio(@top() * other.top(), @bottom() * other.bottom())

  Fraction(@numerator.mul(other.numerator), @denominator.mul(other.denominator))
}

pub fn Fraction.over(self, divisor: Fraction) -> Fraction {
  require divisor.sign() > 0
  claim result.is_ratio(@top() * divisor.bottom(), @bottom() * divisor.top())

  Fraction(@numerator.mul(divisor.denominator), @denominator.mul(divisor.numerator))
}

// Says that the figure is within half a unit of its last place, where a half goes away from 0.
pub spec fn Fraction.rounds_to(self, figure: Fraction, places: Size) -> Bool {
  error = (figure.top() * @bottom() - @top() * figure.bottom()) * big.power(10, places)
  outward_error = if @top() < 0 { -error } else { error }
  -@bottom() * figure.bottom() < 2 * outward_error <= @bottom() * figure.bottom()
}

// Says whether this is the figure to print at that many places.
pub fn Fraction.prints_as(self, figure: Fraction, places: Size) -> Bool {
  claim result == (figure.fits_in(places) and @rounds_to(figure, places))

  units = @scaled(places, :half_up)
  proof one_nearest(self, figure, units, places)
  figure.numerator.mul(power_of_ten(places)).compare(units.mul(figure.denominator)) == 0
}

// Says that it needs no more decimal places than these.
pub spec fn Fraction.fits_in(self, places: Size) -> Bool {
  @top() * big.power(10, places) % @bottom() == 0
}

// Writes exactly this many places, as in 1.670.
pub fn Fraction.fixed(self, places: Size, rounding: Round = :half_up) -> Text {
  digits = @scaled(places, rounding).abs().decimal().pad_start(places + 1, '0')
  point = digits.size - places
  sign = if @sign() < 0 { "-" } else { "" }
  if places == 0 { "{sign}{digits}" } else { "{sign}{digits[..point]}.{digits[point..]}" }
}

// Returns how many of the last place's units it comes to, such as 167 for 5/3 at two places.
pub fn Fraction.scaled(self, places: Size, rounding: Round) -> Integer {
  // Rounding up never gives too little, and adds less than one unit.
  claim if rounding is :ceiling {
    0 <= result.value() * @bottom() - @top() * big.power(10, places) < @bottom()
  }

  claim if rounding is :half_up { is_nearest(result.value(), self, big.power(10, places)) }

  @numerator.mul(power_of_ten(places)).div_rounded(@denominator, rounding)
    else panic("no denominator is zero")
}

pub fn power_of_ten(exponent: Size) -> Integer { Integer.from_int(10).pow(exponent) }

// The library doesn't prove its gcd, so this checks that nothing is left over.
fn divided(dividend: Integer, factor: Integer) -> Integer {
  claim result.value() * factor.value() == dividend.value() and factor.value() != 0

  division = dividend.div_rem_floor(factor) else panic("no denominator is zero")
  if not division.remainder.is_zero() { panic("a common factor leaves no remainder") }
  division.quotient
}

spec fn is_nearest(units: Int, exact: Fraction, scale: Int) -> Bool {
  error = units * exact.bottom() - exact.top() * scale
  outward_error = if exact.top() < 0 { -error } else { error }
  -exact.bottom() < 2 * outward_error <= exact.bottom()
}
