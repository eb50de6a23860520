// The report's rules for writing a figure: how many places it gets, and when it's marked with ~.
import big { Integer }
import ./fraction { Fraction, power_of_ten }

pub const usual_places = 4

// A figure that had to be rounded begins with ~, so that nobody takes it for exact.
pub fn decimal(figure: Fraction, places: Size = usual_places, rounding: Round = :half_up) -> Text {
  needed = places_to_show(figure, places, rounding)
  mark = if figure.prints_as(figure, needed) { "" } else { "~" }
  mark + figure.fixed(needed, rounding).without_trailing_zeros()
}

// Returns the figure that `decimal` writes when it rounds up.
pub fn rounded_up(figure: Fraction) -> Fraction {
  places = places_to_show(figure, usual_places, :ceiling)
  Fraction(figure.scaled(places, :ceiling), power_of_ten(places))
}

// Adds the fewest places that keep it from passing for a whole number.
fn places_to_show(figure: Fraction, usual: Size, rounding: Round) -> Size {
  // At these places, it's rounded to a whole number only if it's exactly that number.
  claim every whole: Int {
    if figure.scaled(result, rounding).value() == whole * big.power(10, result) {
      figure.is_ratio(whole, 1)
    }
  }

  whole = mistaken_for(figure, usual, rounding) else return usual

  // No place among the gap's leading zeros would show it.
  gap = Fraction { ..figure, numerator: figure.numerator.sub(whole.mul(figure.denominator)) }
  fewest_places(gap, usual, places => mistaken_for(figure, places, rounding) is none)
}

// Returns the whole number that it's rounded to at these places, unless that's its own value.
fn mistaken_for(figure: Fraction, places: Size, rounding: Round) -> Integer? {
  claim if result is none {
    every whole: Int {
      if figure.scaled(places, rounding).value() == whole * big.power(10, places) {
        figure.is_ratio(whole, 1)
      }
    }
  }

  division = figure.scaled(places, rounding).div_rem_floor(power_of_ten(places))
    else panic("no power is zero")
  is_exact = division.quotient.mul(figure.denominator).compare(figure.numerator) == 0
  if division.remainder.is_zero() and not is_exact { division.quotient } else { none }
}

// Returns the usual places, and the fewest more that make `decimal` write the two with different
// digits.
pub fn places_to_tell_apart(one: Fraction, other: Fraction) -> Size {
  require not one.has_same_value(other)
  claim decimal(one, result).trim_prefix("~") != decimal(other, result).trim_prefix("~")

  if not look_alike(one, other, usual_places) { return usual_places }

  // They look alike, so they're on the same side of 0.
  gap = one.minus(other)
  larger = if gap.sign() == one.sign() { one } else { other }
  straddled = places_that_may_straddle(larger, gap)
  if straddled > usual_places and not look_alike(one, other, straddled) { return straddled }
  fewest_places(gap, usual_places, places => not look_alike(one, other, places))
}

fn look_alike(one: Fraction, other: Fraction, places: Size) -> Bool {
  decimal(one, places).trim_prefix("~") == decimal(other, places).trim_prefix("~")
}

// Two figures can round apart at fewer places than their gap has leading zeros, if they straddle a
// half. So 0.1234549999 and 0.1234550001, on either side of 0.123455, are 0.12345 and 0.12346 at
// five places. This returns the only such number of places that's worth trying:
// 1. If the gap has z leading zeros, it's less than a unit of place z.
// 2. If the two round apart at p places, where p < z, a half lies between them. It has p + 1
//    places, and the last is a 5.
// 3. The larger figure is past that half by less than the gap. So cutting it off at z places leaves
//    just the half, and zeros.
// 4. So p is one less than the places that are left without those zeros.
fn places_that_may_straddle(larger: Fraction, gap: Fraction) -> Int {
  half = larger.fixed(leading_zeros(gap), :down).without_trailing_zeros()
  (half.cut('.').1 else "").size - 1
}

// Adds a place at a time until there are enough to show a gap. It starts past the gap's leading
// zeros, since there can be thousands.
fn fewest_places(gap: Fraction, usual: Size, is_enough: fn(Size) -> Bool) -> Size {
  claim is_enough(result)

  var places: Size = max(usual, leading_zeros(gap))
  while not is_enough(places) { places += 1 }

  places
}

// It has at least this many zeros after the point, before any other digit.
fn leading_zeros(gap: Fraction) -> Size {
  max(gap.denominator.decimal().size - gap.numerator.abs().decimal().size - 1, 0)
}
