// Lemmas about fractions.
part of fraction

// Only one figure with that many places is near enough.
proof fn one_nearest(exact: Fraction, figure: Fraction, units: Integer, places: Size) {
  spec scale = big.power(10, places)
  claim if is_nearest(units.value(), exact, scale) {
    figure.is_ratio(units.value(), scale)
      == (figure.fits_in(places) and exact.rounds_to(figure, places))
  }

  if figure.fits_in(places) {
    spec whole = figure.top() * scale / figure.bottom()
    spec error = whole * exact.bottom() - exact.top() * scale
    prove error * figure.bottom()
      == (figure.top() * exact.bottom() - exact.top() * figure.bottom()) * scale
    prove exact.rounds_to(figure, places) == is_nearest(whole, exact, scale)
  }
}

pub proof fn difference_of_ratios(
  a: Fraction,
  b: Fraction,
  difference: Fraction,
  a_top: Int,
  b_top: Int,
  bottom: Int,
) {
  require a.is_ratio(a_top, bottom), b.is_ratio(b_top, bottom)
  require difference.is_ratio(a.top() * b.bottom() - b.top() * a.bottom(), a.bottom() * b.bottom())
  claim difference.is_ratio(a_top - b_top, bottom)
}
