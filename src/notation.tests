import ./digits { Places, contrasted, shown }
import ./effect { Difference, Effect }
import ./handbook
import ./helpers { basic_rules, day, full_timer, ratio }
import ./report { write }
import ./review { Alternative, AmbiguousRule, Review }
import ./rule

test "only a rounded figure is marked" {
  expect decimal(ratio(200, 1)) == "200"
  expect decimal(ratio(200, 1), 0) == "200"
  expect decimal(ratio(0, 1)) == "0"
  expect decimal(ratio(-1, 80)) == "-0.0125"
  expect decimal(ratio(5, 3)) == "~1.6667"
  expect decimal(ratio(1, 8), 2) == "~0.13"
}

test "rounding up changes only a figure that isn't exact" {
  expect decimal(ratio(4, 3), rounding: :ceiling) == "~1.3334"
  expect decimal(ratio(1, 1_000_000), rounding: :ceiling) == "~0.0001"
  expect decimal(ratio(1, 80), rounding: :ceiling) == "0.0125"
}

test "a figure that would pass for a whole number gets more places" {
  expect decimal(ratio(1, 1_000_000)) == "0.000001"
  expect decimal(ratio(-1, 300_000_000)) == "~-0.000000003"
  expect decimal(ratio(4_999_901, 1_000_000), rounding: :ceiling) == "~4.99991"

  // A half goes away from 0, which is toward the whole number on one side only.
  expect decimal(ratio(5_000_005, 1_000_000)) == "~5.00001"
  expect decimal(ratio(4_999_995, 1_000_000)) == "4.999995"
}

test "two figures that straddle a half are told apart long before their gap shows" {
  sign = each(1, -1)
  (below, above) = (ratio(sign * 1234549999, 10.pow(10)), ratio(sign * 1234550001, 10.pow(10)))
  expect places_to_tell_apart(below, above) == 5 and places_to_tell_apart(above, below) == 5
  expect decimal(below, 6) == decimal(above, 6)
}

type Zeros = Int where 0 <= it <= 10
type Divisor = Int where 1 <= it <= 99

test "a figure near a whole number gets just the places that tell it apart" (
  whole: i8,
  gap: (i8, Divisor, Zeros),
  places: Places,
  rounds_up: Bool,
) {
  size = gap.1 * 10.pow(gap.2)
  count = Int(whole) * size + gap.0
  rounding: Round = if rounds_up { :ceiling } else { :half_up }
  figure = Fraction(Integer.from_int(count), Integer.from_int(size))
  expect decimal(figure, places, rounding) == shown(count, size, places, rounding)
}

fn expect_told_apart(other: Int, assumed: Int, size: Int) {
  difference = Difference {
    career: "Ann",
    date: day("2026-01-01"),
    arithmetic: :exact,
    measure: :earned,
    assumed: Fraction.whole(assumed).over(Fraction.whole(size)),
    other: Fraction.whole(other).over(Fraction.whole(size)),
  }

  reading = rule.readings(1, "accrue monthly")[0]
  alternative = Alternative { reading, effect: Effect { differences: [difference] } }
  finding = AmbiguousRule { assumed: reading, alternatives: [alternative] }
  report = write(Review { outcomes: [], advice: [], ambiguous_rules: [finding] }, false)
  expect report.cut_text("\n\n").0.lines()[4..].join("\n")
    == "    Ann first differs on 2026-01-01: earned {contrasted(other, assumed, size)}."
}

// Both are close to one decimal, which can be a whole number, or a half of some place.
test "a reading's figures never have the same digits, nor more places than that takes" (
  decimal: (u16, Places),
  gaps: (i8, i8, Divisor, Places),
) {
  scale = gaps.2 * 10.pow(gaps.3)
  center = Int(decimal.0) * scale
  (other, assumed) = ((center + gaps.0).abs(), (center + gaps.1).abs())
  if other != assumed { expect_told_apart(other, assumed, scale * 10.pow(decimal.1)) }
}

test "a reading's figures are told apart around a whole number, and a half or a whole of any place" {
  size = 3 * 10.pow(12)
  center = each(0, 2) * size + each(0, 1, 5, 95) * size / 10.pow(each(1..=10))
  near =
    [-3000, -15, -1, 0, 1, 3, 14, 15, 3000].map(gap => center + gap).filter(count => count >= 0)
  for other in near {
    for assumed in near {
      if other != assumed { expect_told_apart(other, assumed, size) }
    }
  }
}

// Each kind of figure that the report has comes within a sliver of a whole number here.
test "no part of a report rounds a figure to a whole number" (zeros: Zeros, digits: Divisor) {
  sliver = "{"0".repeat(4 + zeros)}{digits}"
  nearly = "{"9".repeat(4 + zeros)}{digits}"
  book = handbook.parse("""
    {basic_rules.replace("down to 0.01", "to 0.{sliver}")}
    carry over at most 5 days
    carry over at most 5.{sliver} days
    career Ann
    {full_timer}
    2026-01-01 takes 0.{sliver} days
    2026-04-01 receives 1.{nearly} days to use through 2026-04-30
    2026-03-31 example: earned 5 days
    2026-04-01 example: remaining 7 days
    """)
  words = write(Review(book, none), true).words().map(word => "{word.trim_suffix(".")}")
  expect words.filter(word => word.starts_with("~") and not word.contains(".")) == []
}
