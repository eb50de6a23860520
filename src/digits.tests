// A slow model of how figures are written, which adds a place at a time. It writes a count in a
// unit of `size`, such as the ticks of model.tests in days, with none of the program's arithmetic.

pub type Places = Int where 0 <= it <= 6

pub fn last_place_units(count: Int, size: Int, places: Int, rounding: Round = :half_up) -> Int {
  count.mul_div(10.pow(places), size, rounding) else panic("a sample's figures are small")
}

pub fn is_exact(count: Int, size: Int, places: Int) -> Bool {
  i128(count) * 10.pow(places) % size == 0
}

pub fn written(units: Int, places: Int) -> Text {
  scale = 10.pow(places)
  if places == 0 { "{units}" } else { "{units / scale}.{(units % scale).zero_pad(places)}" }
}

pub fn shown(count: Int, size: Int, places: Int = 4, rounding: Round = :half_up) -> Text {
  units = last_place_units(count, size, places, rounding)
  if count % size != 0 and units % 10.pow(places) == 0 {
    return shown(count, size, places + 1, rounding)
  }

  mark = if is_exact(count, size, places) { "" } else { "~" }
  sign = if count < 0 { "-" } else { "" }
  "{mark}{sign}{written(units.abs(), places).without_trailing_zeros()}"
}

pub fn contrasted(other: Int, assumed: Int, size: Int, places: Int = 4) -> Text {
  (ours, theirs) = (shown(other, size, places), shown(assumed, size, places))
  if ours.trim_prefix("~") == theirs.trim_prefix("~") {
    return contrasted(other, assumed, size, places + 1)
  }

  "{ours} hours instead of {theirs}"
}
