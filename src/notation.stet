// The report's rules for writing a figure: how many places it gets, and when it's marked with ~.
import big { Integer }
import ./fraction { Fraction, power_of_ten }

pub const usual_places = 4

// A figure that had to be rounded begins with ~, so that nobody takes it for exact.
pub fn decimal(figure: Fraction, places: Size = usual_places, rounding: Round = :half_up) -> Text {
  needed = places_to_show(figure, places, rounding)
  mark = if figure.prints_as(figure, needed) { "" } else { "~" }
  mark + figure.fixed(needed, rounding).without_trailing_zeros()
}

// Returns the figure that `decimal` writes when it rounds up.
pub fn rounded_up(figure: Fraction) -> Fraction {
  places = places_to_show(figure, usual_places, :ceiling)
  Fraction(figure.scaled(places, :ceiling), power_of_ten(places))
}

// Adds the fewest places that keep it from passing for a whole number.
fn places_to_show(figure: Fraction, usual: Size, rounding: Round) -> Size {
  // At these places, it's rounded to a whole number only if it's exactly that number.
  claim every whole: Int {
    if figure.scaled(result, rounding).value() == whole * big.power(10, result) {
      figure.is_ratio(whole, 1)
    }
  }

  whole = mistaken_for(figure, usual, rounding) else return usual

  // The gap can begin with thousands of zeros, and no place among them would show it.
  gap = figure.numerator.sub(whole.mul(figure.denominator))
  var places: Size = max(usual, leading_zeros(gap, figure.denominator))
  while mistaken_for(figure, places, rounding) is not none { places += 1 }

  places
}

// Returns the whole number that it's rounded to at these places, unless that's its own value.
fn mistaken_for(figure: Fraction, places: Size, rounding: Round) -> Integer? {
  claim if result is none {
    every whole: Int {
      if figure.scaled(places, rounding).value() == whole * big.power(10, places) {
        figure.is_ratio(whole, 1)
      }
    }
  }

  division = figure.scaled(places, rounding).div_rem_floor(power_of_ten(places))
    else panic("no power is zero")
  is_exact = division.quotient.mul(figure.denominator).compare(figure.numerator) == 0
  if division.remainder.is_zero() and not is_exact { division.quotient } else { none }
}

// Returns the usual places, and the fewest more that make `decimal` write the two with different
// digits.
pub fn places_to_tell_apart(one: Fraction, other: Fraction) -> Size {
  require not one.has_same_value(other)
  claim decimal(one, result).trim_prefix("~") != decimal(other, result).trim_prefix("~")

  if not look_alike(one, other, usual_places) { return usual_places }

  // The gap can begin with thousands of zeros. A place among them shows it only if a half of that
  // place lies between the two, and then the larger has nothing but zeros after that half's 5.
  gap = one.minus(other)
  var places: Size = max(usual_places, leading_zeros(gap.numerator, gap.denominator))
  larger = if gap.sign() == one.sign() { one } else { other }
  digits = larger.fixed(places, :down).without_trailing_zeros()
  halved = (digits.cut('.').1 else "").size - 1
  if halved > usual_places and not look_alike(one, other, halved) { return halved }
  while look_alike(one, other, places) { places += 1 }

  places
}

fn look_alike(one: Fraction, other: Fraction, places: Size) -> Bool {
  decimal(one, places).trim_prefix("~") == decimal(other, places).trim_prefix("~")
}

// Their ratio has at least this many zeros after the point, before any other digit.
fn leading_zeros(numerator: Integer, denominator: Integer) -> Int {
  denominator.decimal().size - numerator.abs().decimal().size - 1
}
