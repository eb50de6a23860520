// Reads generated careers' reports back, as the officer would.
import big { Integer }
import random
import ./career { Measure }
import ./effect { Difference }
import ./engine { Arithmetic }
import ./handbook { Handbook }
import ./helpers { basic_rules, day, full_timer, number, ratio }
import ./model { Day, modeled, ticks, ticks_a_day }
import ./officer {
  Booking, Column, booked, excuses_larger_figures, following, lost_after, reviewed, table_rows,
}
import ./policy { Policy }
import ./samples {
  Borrowing, Bunched, Deadline, Grain, Lifetime, Mode, Offset, Pay, Sample, Step, Terms, Week,
  YearDay, borrower, busy, shifted,
}
import ./wording { Unit }

// Books each listed figure, up to `early` days ahead of its date, but not before it's granted.
fn bookings_for(sample: Sample, column: Column, early: Int = 0) -> List<Booking> {
  idle = reviewed(sample)
  granted = Arithmetic.all.flat_map(
    arithmetic => idle.outcomes[0].account(arithmetic).history.ledger.grants.map(each => each.date)
  )
  table_rows(write(idle, false), "Take by").map(words => {
    listed = Booking(words, column)
    latest_grant =
      granted.filter(date => date <= listed.take_by).max() else panic("what's lost was granted")
    Booking { ..listed, days_early: min(early, time.days_between(latest_grant, listed.take_by)) }
  })
}

fn expect_to_lose_none(sample: Sample, column: Column, early: Int = 0) {
  bookings = bookings_for(sample, column, early)
  became = following(sample, bookings, column)
  expect became is not :lost
  if column is :larger and became is :kept {
    again = write(Review(booked(sample, bookings), sample.last_day()), false)
    expect again.contains("No leave is lost by {sample.last_day()}.")
  }
}

test "taking the printed figures by their dates leaves nothing to lose" (
  sample: Sample,
  column: Column,
  early: u8,
) {
  set_time_limit(120s)
  expect_to_lose_none(sample, column, early)
}

test "so does taking them on their last days, under a cap, a carryover limit and a deadline" {
  set_time_limit(120s)
  terms = Terms {
    pay: each(Pay.all),
    week: each(Week.all),
    cap: 90,
    cap_takes_newest: true,
    carryover: 40,
    deadline: Deadline { day: 90, is_at_end: true },
  }

  expect write(reviewed(busy(terms)), false).contains("Starts losing leave")
  expect_to_lose_none(busy(terms), each(Column.all))
}

// The first two rows are at offsets 11 and 39, and the larger figures overdraw in every case.
test "under a yearly limit, only a later absence that's overdrawn excuses the larger figures" {
  cases: List<(Step, Bool)> = [
    (Step { offset: 5, deed: :takes(99) }, false),
    (Step { offset: 39, deed: :takes(1) }, false),
    (Step { offset: 39, deed: :takes(99) }, true),
    (Step { offset: 50, deed: :takes(0) }, false),
    (Step { offset: 50, deed: :takes(99) }, true),
  ]
  (step, is_excused) = each(cases)
  terms = Terms { pay: :monthly, mode: :up, grain: :half_day, cap: 0, advance: Borrowing.a_year(2) }
  sample = Sample { terms, steps: [step] }
  bookings = bookings_for(sample, :larger)
  expect bookings[0].take_by == sample.date_at(11)
  expect Review(booked(sample, bookings), sample.last_day()).outcomes[0].is_overdrawn()
  expect excuses_larger_figures(sample, bookings) == is_excused
  expect_to_lose_none(sample, :larger)
}

test "the larger figures are otherwise enough, however soon they use up a year's room" (
  sample: Sample,
  limit: u8,
  early: u8,
) {
  set_time_limit(120s)
  terms = Terms { ..sample.terms, advance: Borrowing.a_year(limit), cap: 0 }
  expect_to_lose_none(Sample { ..sample, terms }, :larger, early)
}

table own_column(arithmetic: Arithmetic) -> Column {
  :exact   => :rules
  :payroll => :payroll
}

fn expect_just_enough(sample: Sample, arithmetic: Arithmetic, rows: [Booking], date: Date) {
  earlier = rows.filter(each => each.take_by < date)
  var listed = number("0")
  for each in rows {
    if each.take_by == date { listed = listed.plus(each.days) }
  }

  enough = earlier + [Booking { take_by: date, days: listed }]
  expect lost_after(sample, enough, arithmetic, date).is_empty()

  // Each row so far was rounded up by less than 0.0001.
  less = listed.minus(ratio(rows.count(each => each.take_by <= date), 10_000))
  if less.sign() >= 0 {
    too_little = earlier + [Booking { take_by: date, days: less }]
    expect not lost_after(sample, too_little, arithmetic, date).is_empty()
  }
}

test "after the earlier rows, a date's figures are enough, and any less is too little" (
  sample: Sample,
  arithmetic: Arithmetic,
  pick: u8,
) {
  set_time_limit(120s)
  rows = bookings_for(sample, own_column(arithmetic))
  if rows.is_empty() { return }
  expect_just_enough(sample, arithmetic, rows, rows[Int(pick) % rows.size].take_by)
}

test "that holds on each date, under either kind of cap with either kind of expiry" {
  set_time_limit(120s)
  expiring = each(
    Terms { pay: :monthly, lifetime: 9 },
    Terms { pay: :monthly, carryover: 60, deadline: Deadline { day: 90, is_at_end: true } },
  )
  sample = busy(Terms { ..expiring, cap: 70, cap_takes_newest: each(false, true) })
  arithmetic = each(Arithmetic.all)
  rows = bookings_for(sample, own_column(arithmetic))
  expect not rows.is_empty()
  for listed in rows { expect_just_enough(sample, arithmetic, rows, listed.take_by) }
}

fn expect_sound_advice(sample: Sample, arithmetic: Arithmetic, early: Int) {
  expect_to_lose_none(sample, own_column(arithmetic), early)
  rows = bookings_for(sample, own_column(arithmetic))
  if rows.is_empty() { return }
  expect_just_enough(sample, arithmetic, rows, rows[rows.size / 2].take_by)
}

// Each row asks for all the leave that's held, so rounding it up borrows a sliver.
test "the figures are just enough for a borrower who can keep no leave" (
  sample: Sample,
  advance: Borrowing,
  arithmetic: Arithmetic,
  early: u8,
) {
  set_time_limit(120s)
  steps = sample.steps
    + [Step { offset: 120, deed: :takes(255) }, Step { offset: 600, deed: :takes(255) }]
  expect_sound_advice(
    Sample { ..sample, terms: Terms { ..sample.terms, advance, cap: 0 }, steps },
    arithmetic,
    early,
  )
}

test "a report that ends on a date has all the rows up to it that a longer one has" (
  sample: Sample,
  pick: u8,
  is_eve: Bool,
) {
  set_time_limit(120s)
  stayer = Sample { ..sample, leaves: none }
  rows = table_rows(write(reviewed(stayer), false), "Take by")
  if rows.is_empty() { return }

  listed = day(rows[Int(pick) % rows.size][0])
  last_day = if is_eve { max(shifted(listed, -1), stayer.date_at(0)) } else { listed }
  steps = stayer.steps.filter(step => stayer.date_at(step.offset) <= last_day)
  shorter = Review(handbook.parse(Sample { ..stayer, steps }.text()), last_day)
  expect table_rows(write(shorter, false), "Take by")
    == rows.filter(words => day(words[0]) <= last_day)
}

// These write the model's ticks in a unit of `size` ticks, with none of the program's arithmetic.
fn last_place_units(count: Int, size: Int, places: Int, rounding: Round = :half_up) -> Int {
  count.mul_div(10.pow(places), size, rounding) else panic("a sample's figures are small")
}

fn is_exact(count: Int, size: Int, places: Int) -> Bool { i128(count) * 10.pow(places) % size == 0 }

fn written(units: Int, places: Int) -> Text {
  scale = 10.pow(places)
  if places == 0 { "{units}" } else { "{units / scale}.{(units % scale).zero_pad(places)}" }
}

fn shown(count: Int, size: Int, places: Int = 4, rounding: Round = :half_up) -> Text {
  units = last_place_units(count, size, places, rounding)
  if count % size != 0 and units % 10.pow(places) == 0 {
    return shown(count, size, places + 1, rounding)
  }

  mark = if is_exact(count, size, places) { "" } else { "~" }
  sign = if count < 0 { "-" } else { "" }
  "{mark}{sign}{written(units.abs(), places).without_trailing_zeros()}"
}

fn contrasted(other: Int, assumed: Int, size: Int, places: Int = 4) -> Text {
  (ours, theirs) = (shown(other, size, places), shown(assumed, size, places))
  if ours.trim_prefix("~") == theirs.trim_prefix("~") {
    return contrasted(other, assumed, size, places + 1)
  }

  "{ours} hours instead of {theirs}"
}

type Zeros = Int where 0 <= it <= 10
type Divisor = Int where 1 <= it <= 99

test "a figure near a whole number gets just the places that tell it apart" (
  whole: i8,
  gap: (i8, Divisor, Zeros),
  places: Places,
  rounds_up: Bool,
) {
  size = gap.1 * 10.pow(gap.2)
  count = Int(whole) * size + gap.0
  rounding: Round = if rounds_up { :ceiling } else { :half_up }
  figure = Fraction(Integer.from_int(count), Integer.from_int(size))
  expect decimal(figure, places, rounding) == shown(count, size, places, rounding)
}

fn expect_told_apart(other: Int, assumed: Int, size: Int) {
  difference = Difference {
    career: "Ann",
    date: day("2026-01-01"),
    arithmetic: :exact,
    measure: :earned,
    assumed: Fraction.whole(assumed).over(Fraction.whole(size)),
    other: Fraction.whole(other).over(Fraction.whole(size)),
  }

  expect consequences(Effect { differences: [difference] })
    == ["Ann first differs on 2026-01-01: earned {contrasted(other, assumed, size)}."]
}

// Both are close to one decimal, which can be a whole number, or a half of some place.
test "a reading's figures never have the same digits, nor more places than that takes" (
  decimal: (u16, Places),
  gaps: (i8, i8, Divisor, Places),
) {
  scale = gaps.2 * 10.pow(gaps.3)
  center = Int(decimal.0) * scale
  (other, assumed) = ((center + gaps.0).abs(), (center + gaps.1).abs())
  if other != assumed { expect_told_apart(other, assumed, scale * 10.pow(decimal.1)) }
}

test "that holds on and around a whole number, and a half or a whole of any place" {
  size = 3 * 10.pow(12)
  center = each(0, 2) * size + each(0, 1, 5, 95) * size / 10.pow(each(1..=10))
  near =
    [-3000, -15, -1, 0, 1, 3, 14, 15, 3000].map(gap => center + gap).filter(count => count >= 0)
  for other in near {
    for assumed in near {
      if other != assumed { expect_told_apart(other, assumed, size) }
    }
  }
}

// Each kind of figure that the report has comes within a sliver of a whole number here.
test "no part of a report rounds a figure to a whole number" (zeros: Zeros, digits: Divisor) {
  sliver = "{"0".repeat(4 + zeros)}{digits}"
  nearly = "{"9".repeat(4 + zeros)}{digits}"
  book = handbook.parse("""
    promise 20 days a year
    a day is 8 hours
    full time is 40 hours a week
    accrue monthly
    payroll rounds to 0.{sliver} hours
    carry over at most 5 days
    carry over at most 5.{sliver} days
    career Ann
    2026-01-01 works 40 hours a week
    2026-01-01 takes 0.{sliver} days
    2026-04-01 receives 1.{nearly} days to use through 2026-04-30
    2026-03-31 example: earned 5 days
    2026-04-01 example: remaining 7 days
    """)
  words = write(Review(book, none), true).words().map(word => "{word.trim_suffix(".")}")
  expect words.filter(word => word.starts_with("~") and not word.contains(".")) == []
}

// Offsets before the career have nothing, and those after it have its closing totals.
fn total_at(days: [Day], offset: Int, measure: Measure) -> Int {
  if offset < 0 { return 0 }
  closing = days[min(offset, days.size - 1)]
  match measure {
    :owed => closing.owed
    :available => closing.available
    else => closing.totals[Int(measure)]
  }
}

test "the printed totals are the model's" (sample: Sample) {
  set_time_limit(120s)
  rows = table_rows(write(reviewed(sample), false), "On {sample.last_day()}")
  expect rows.size == 2
  for index, arithmetic in [Arithmetic.exact, :payroll] {
    closing = modeled(sample, arithmetic)[sample.last_offset()].totals
    expect rows[index].last_items(4)
      == closing.map(count => shown(count, ticks_a_day(sample.terms)))
  }
}

test "so is each leave year's shortfall" (sample: Sample) {
  set_time_limit(120s)
  (exact, payroll) = (modeled(sample, :exact), modeled(sample, :payroll))
  starts = sample.date_at(-366)
    .through(sample.date_at(samples.span + 366))
    .filter(date => model.falls_on(sample.terms.year_start, date))
    .map(date => time.days_between(sample.date_at(0), date))

  var expected = List<List<Text>>()
  for index in 1..starts.size {
    (first, last) = (starts[index - 1], starts[index] - 1)
    owed = total_at(exact, last, :earned) - total_at(exact, first - 1, :earned)
    paid = total_at(payroll, last, :earned) - total_at(payroll, first - 1, :earned)
    accumulated = total_at(exact, last, :earned) - total_at(payroll, last, :earned)
    if last >= 0 and (first < sample.last_offset() or owed > 0) {
      figures =
        [owed, paid, owed - paid, accumulated].map(count => shown(count, ticks_a_day(sample.terms)))
      expected.push(["{sample.date_at(first)}"] + figures)
    }
  }

  expect table_rows(write(reviewed(sample), false), "Leave year from") == expected
}

type Places = Int where 0 <= it <= 6
type Slip = Int where -1 <= it <= 1

// An example that prints the rules' figure or payroll's, and is off by `slip` in its last place.
data Printed {
  offset: Offset,
  days_back: Offset?,
  measure: Measure,
  unit: Unit,
  places: Places,
  source: Arithmetic,
  slip: Slip,
}

// An example's line, and what the report should say about it.
data Case { line: Text, verdict: Text, is_correct: Bool }

fn Printed.worked_out(self, sample: Sample, line: Int, exact: [Day], payroll: [Day]) -> Case {
  last = @offset % (sample.last_offset() + 1)
  first = if @measure is :remaining | :owed | :available {
    none
  } else {
    @days_back.map(back => last - back)
  }

  eve = (first else 0) - 1
  owed = total_at(exact, last, @measure) - total_at(exact, eve, @measure)
  paid = total_at(payroll, last, @measure) - total_at(payroll, eve, @measure)
  size = if @unit is :days { ticks_a_day(sample.terms) } else { ticks }
  stated =
    (last_place_units(if @source is :exact { owed } else { paid }, size, @places) + @slip).abs()
  [by_rules, by_payroll] = [owed, paid].map(count => {
    last_place_units(count, size, @places) == stated and (@places > 0 or is_exact(count, size, 0))
  }) else panic("there are two figures")

  since = first.map(offset => " since {sample.date_at(offset)}") else ""
  words = "{@measure.name} {written(stated, @places)} {@unit.name}{since}"
  (rules_give, payroll_gives) =
    (shown(owed, size, max(@places, 4)), shown(paid, size, max(@places, 4)))
  detail = match (by_rules, by_payroll) {
    (true, true) => ""
    (true, false) => "    But payroll gives {payroll_gives}.\n"
    (false, true) => "    That's payroll's figure. The rules give {rules_give}.\n"
    (false, false) => "    The rules give {rules_give}, and payroll gives {payroll_gives}.\n"
  }

  status = if by_rules { "Correct" } else { "INCORRECT" }
  date = sample.date_at(last)
  Case {
    line: "{date} example: {words}",
    verdict: "  {status}: line {line}, {words}, as of {date}.\n{detail}",
    is_correct: by_rules,
  }
}

test "each example is quoted as it's written, and is correct just if the model gives it" (
  sample: Sample,
  printed: List<Printed>,
) {
  set_time_limit(120s)
  (exact, payroll) = (modeled(sample, :exact), modeled(sample, :payroll))
  first_line = sample.text().lines().size + 1
  cases = List.filled_by(
    printed.size,
    at => printed[at].worked_out(sample, first_line + at, exact, payroll),
  )
  report = write(reviewed(sample, cases.map(each => each.line)), false)
  for each in cases { expect report.contains(each.verdict) }
  expect report.count("But payroll gives")
    == cases.count(each => each.verdict.contains("But payroll"))
  expect report.contains(", {cases.count(each => not each.is_correct)} incorrect example")
}

// The examples keep their places, since the report gives their line numbers.
fn expect_same_report_in_any_order(sample: Sample, seed: u8) {
  text = sample.text()
  (rules, some(events)) = text.cut_text("career Ann\n") else panic("a sample has a career")
  examples = Measure.all.map(measure => "{sample.last_day()} example: {measure.name} 0 days")
  var shuffled = events.lines(), rng = random.new(seed)
  rng.shuffle(edit shuffled)
  reports = [events.lines(), events.lines().reversed(), shuffled].map(lines => {
    book = handbook.parse("{rules}career Ann\n{lines.join("\n")}\n{examples.join("\n")}")
    write(Review(book, sample.last_day()), false)
  })

  expect reports[0] == reports[1] and reports[0] == reports[2]
}

test "the order of a career's lines changes nothing in its report" (
  sample: Sample,
  bunched: Bunched,
  seed: u8,
) {
  set_time_limit(120s)
  expect_same_report_in_any_order(sample, seed)
  expect_same_report_in_any_order(bunched.sample(), seed)
}

test "the printed refusals are the model's" (sample: Sample) {
  set_time_limit(120s)
  (exact, payroll) = (modeled(sample, :exact), modeled(sample, :payroll))
  var expected = List<List<Text>>()
  for offset in 0..exact.size {
    refused = [exact[offset].refused, payroll[offset].refused]
    if refused.any(count => count > 0) {
      figures = refused.map(count => shown(count, ticks_a_day(sample.terms)))
      expected.push(["{sample.date_at(offset)}"] + figures)
    }
  }

  expect table_rows(write(reviewed(sample), false), "Not covered on") == expected
}

fn advance_words(sample: Sample, days: [Day], offset: Int) -> List<Text> {
  if days[offset].advanced == 0 { return ["0", "-"] }
  repaid = days.find_where(each => each.cleared.has(sample.date_at(offset)))
  [
    shown(days[offset].advanced, ticks_a_day(sample.terms)),
    repaid.map(later => "{sample.date_at(later)}") else "unpaid",
  ]
}

fn expect_modeled_advances(sample: Sample) {
  (exact, payroll) = (modeled(sample, :exact), modeled(sample, :payroll))
  var expected = List<List<Text>>()
  for offset in 0..exact.size {
    if exact[offset].advanced > 0 or payroll[offset].advanced > 0 {
      figures = advance_words(sample, exact, offset) + advance_words(sample, payroll, offset)
      expected.push(["{sample.date_at(offset)}"] + figures)
    }
  }

  debts = [exact, payroll].map(days => days[sample.last_offset()].owed)
  size = ticks_a_day(sample.terms)
  if sample.leaves is not none and debts.any(debt => debt > 0) {
    line =
      "Leaves owing {shown(debts[0], size)} by the rules and {shown(debts[1], size)} by payroll."
    expected.push(line.words().map(word => "{word}"))
  }

  report = write(reviewed(sample), true)
  expect table_rows(report, "Advanced on") == expected
  expect report.contains("Advanced on") == not expected.is_empty()
  for index, title in ["Each grant, by the rules:", "Each grant, by payroll:"] {
    rows = table_rows(report, title)
    debt = debts[index]
    owed: List<Text> = ["owed", "none", "0", shown(debt, size), "0", shown(-debt, size)]
    expect rows.filter(words => words[0] == "owed").size == if debt > 0 { 1 } else { 0 }
    if debt > 0 { expect rows[rows.size - 1] == owed }
  }
}

test "the printed advances, repayments and closing debts are the model's" (sample: Sample) {
  set_time_limit(120s)
  expect_modeled_advances(sample)
}

test "so are a borrower's, who stays or leaves" {
  set_time_limit(120s)
  advance: Borrowing = :at_a_time(40)
  terms = Terms { pay: each(Pay.yearly, Pay.monthly), grain: :half_day, advance }
  expect_modeled_advances(Sample { ..borrower(terms), leaves: each(none, 30, 200, 350) })
}

// One matter, settled in two ways.
type Conflict =
  | pay([Pay; 2])
  | rounding([(Mode, Grain); 2])
  | year_start([YearDay; 2])
  | cap([(u8, Bool); 2])
  | carryover([u8; 2])
  | deadline([Deadline; 2])
  | lifetime([Lifetime; 2])
  | advance([Borrowing; 2])

fn Conflict.settled(self, terms: Terms, way: Int) -> Terms {
  match self {
    :pay(ways) => Terms { ..terms, pay: ways[way] }
    :rounding(ways) => Terms { ..terms, mode: ways[way].0, grain: ways[way].1 }
    // A sample's weekly paydays would move with its leave year, and be a second conflict.
    :year_start(ways) => Terms { ..terms, pay: :monthly, year_start: ways[way] }
    :cap(ways) => Terms { ..terms, cap: ways[way].0, cap_takes_newest: ways[way].1 }
    :carryover(ways) => Terms { ..terms, carryover: ways[way] }
    :deadline(ways) => Terms { ..terms, deadline: ways[way] }
    :lifetime(ways) => Terms { ..terms, lifetime: ways[way] }
    :advance(ways) => Terms { ..terms, advance: ways[way] }
  }
}

fn modeled_consequence(assumed: Sample, other: Sample) -> Text {
  runs = Arithmetic.all.map(each => (each, modeled(assumed, each), modeled(other, each)))
  for offset in 0..=assumed.last_offset() {
    for (arithmetic, ours, theirs) in runs {
      for measure in [Measure.earned, :taken, :expired, :remaining] {
        (before, after) = (total_at(ours, offset, measure), total_at(theirs, offset, measure))
        if before == after { continue }
        source = if arithmetic is :payroll { " by payroll" } else { "" }
        change = "{measure.name} {contrasted(after, before, ticks)}"
        return "Ann first differs on {assumed.date_at(offset)}{source}: {change}."
      }
    }
  }

  "No sample career's totals would change."
}

test "a conflicting line is reported with its first effect, and changes nothing else" (
  sample: Sample,
  conflict: Conflict,
) {
  set_time_limit(120s)
  assumed = Sample { ..sample, terms: conflict.settled(sample.terms, 0) }
  other = Sample { ..sample, terms: conflict.settled(sample.terms, 1) }
  (text, other_text) = (assumed.text(), other.text())
  lines = text.lines()
  added = other_text.lines().filter(line => not lines.has(line)).join("\n")
  if added.is_empty() { return }

  book = handbook.parse(text.replace("career Ann", "{added}\ncareer Ann"))
  report = write(Review(book, assumed.last_day()), true)
  consequence = modeled_consequence(assumed, other)
  if report.starts_with("AMBIGUOUS") {
    expect report.lines()[4] == "    {consequence}"
  } else {
    // Two deadlines can agree, as the end of one day and the start of the next.
    expect conflict is :deadline(_) and consequence.starts_with("No sample career")
  }

  expect report.contains(write(reviewed(assumed), true).cut_text("0 ambiguous rules").0)
}

// Each matter that can be left vague. An @ stands for a figure, and a * for one of the choices.
table Matter | vague: Str                       | full: Str                                 | choices: Str {
  rounding   | "payroll rounds to @ hours"      | "payroll rounds * to @ hours"             | "half up/half even/down/up"
  cap        | "cap the balance at @ days"      | "cap the balance at @ days, losing the *" | "newest leave/leave that expires soonest"
  deadline   | "carried leave expires on May @" | "carried leave expires at the * of May @" | "end/start"
  schedule   | "accrue weekly from 2026-01-0@"  | "accrue weekly from 2026-01-0@, *"        | "on every payday/52 times a year"
  advance    | "advance up to @ days"           | "advance up to @ days *"                  | "at a time/a year"
}

// They aren't next to each other, since the end of one day agrees with the start of the next.
type OneOrThree = Int where 1 <= it <= 3 and it != 2

// A line is vague if it makes no choice.
data Worded { matter: Matter, figure: OneOrThree, choice: u8? }

fn Worded.meanings(self) -> List<Text> {
  all = @matter.choices.split('/').map(choice => {
    @matter.full.replace("*", choice).replace("@", "{@figure}").replace(",", "")
  })

  if @choice is some(index) { [all[Int(index) % all.size]] } else { all }
}

fn Worded.line(self) -> Text {
  if @choice is none { @matter.vague.replace("@", "{@figure}") } else { @meanings()[0] }
}

// These rules begin on line 4. Commas are left out, since they don't matter in a reading.
fn report_under(rules: [Text]) -> Text {
  events = "{full_timer}\n2026-01-05 takes 3 days\n2026-02-05 takes 3 days"
  text = "{basic_rules.lines()[..3].join("\n")}\n{rules.join("\n")}\ncareer Ann\n{events}"
  write(Review(handbook.parse(text), day("2027-06-01")), true).replace(",", "")
}

test "a matter's first fully worded line is assumed, and its other readings follow in order" (
  drawn: List<Worded>,
) {
  set_time_limit(120s)
  lines =
    drawn + [Matter.rounding, :schedule].map(matter => Worded { matter, figure: 1, choice: none })
  report = report_under(lines.map(each => each.line()))
  findings = report.split_text("\n\n").map(block => {
    block.lines().filter(line => not line.starts_with("    ")).join("\n")
  })

  var settled = List<Text>()
  for matter in Matter.all {
    assumed = lines.find_where(each => each.matter == matter and each.choice is not none)
      else lines.find_where(each => each.matter == matter)
      else continue
    settled.push(lines[assumed].meanings()[0])
    var seen: List<Text> = [lines[assumed].meanings()[0]]
    var expected = "AMBIGUOUS: line {assumed + 4}. Write just one of these.\n  {seen[0]}"
    for at, each in lines {
      if each.matter != matter { continue }
      for meaning in each.meanings() {
        if seen.has(meaning) { continue }
        seen.push(meaning)
        expected.add("\n  {meaning}{if at == assumed { "" } else { "  # from line {at + 4}" }}")
      }
    }

    expect findings.has(expected) == (seen.size > 1)
  }

  expect report.contains(report_under(settled).cut_text("0 ambiguous rules").0)
}

type Hours = Int where 0 <= it <= 1500
type LongLifetime = Int where 1 <= it <= 96
type Wait = Int where 0 <= it <= 20_000

// What may take leave away, though not for years. This cap is vague, and so has two readings.
type Threat = cap(Hours) | carryover(Hours) | lifetime(LongLifetime) | award(lasts: Wait)

// Someone who stays, with nothing to lose leave to but this threat.
fn under_threat(sample: Sample, threat: Threat) -> Handbook {
  terms = Terms { ..sample.terms, cap: none, carryover: none, deadline: none, lifetime: none }
  steps = sample.steps.filter(step => step.deed is not :receives(_, some(_)))
  start = sample.date_at(0)
  heading = match threat {
    :cap(hours) => "cap the balance at {hours} hours\ncareer Ann"
    :carryover(hours) => "carry over at most {hours} hours\ncareer Ann"
    :lifetime(months) => "leave lasts {months} months\ncareer Ann"
    :award(lasts) => "career Ann\n{start} receives 100 days to use through {shifted(start, lasts)}"
  }

  text = Sample { ..sample, terms, steps, leaves: none }.text().replace("career Ann", heading)
  handbook.parse("{text}\n{start} example: taken 0 days")
}

// The first days of the 52 leave years that begin after the date.
fn year_starts_after(date: Date, year_start: YearDay) -> List<Date> {
  shifted(date, 1).through(shifted(date, 52 * 366)).filter(each => model.falls_on(year_start, each))
}

fn expect_first_loss_to_be_told(sample: Sample, threat: Threat) {
  book = under_threat(sample, threat)
  career = book.careers[0]
  policy = Policy(book.rules())
  starts = year_starts_after(career.last_mentioned, sample.terms.year_start)
  (usual_end, limit) = (starts[1], starts[51])
  lost = Arithmetic.all
    .flat_map(arithmetic => Account(policy, career, limit, arithmetic).losses)
    .filter(loss => loss.last_day_to_take() < limit)
  due = lost.map(loss => loss.last_day_to_take()).min() else usual_end
  end = if due <= usual_end { usual_end } else { starts[starts.count(start => start <= due)] }

  followed = Review(book, none)
  report = write(followed, true)
  expect report == write(Review(book, end), true)
  match lost.map(loss => loss.date).min() {
    some(first) => expect report.contains("Starts losing leave on {first}.")
    none => expect report.contains("No leave is lost by {usual_end}.")
  }

  (longer, shorter) = (followed.outcomes[0], Outcome(policy, career, usual_end))
  expect verdict.judge(longer) == verdict.judge(shorter)
  for arithmetic in Arithmetic.all {
    (ours, theirs) = (longer.account(arithmetic), shorter.account(arithmetic))
    expect ours.refusals == theirs.refusals
    for date in (ours.dates() + theirs.dates()).filter(each => each <= usual_end) {
      expect ours.on(date) == theirs.on(date)
    }
  }
}

test "someone who stays is followed to their first loss, and nothing earlier changes" (
  sample: Sample,
  threat: Threat,
) {
  set_time_limit(120s)
  expect_first_loss_to_be_told(sample, threat)
}

test "that holds on the days around the usual end and around the limit" {
  set_time_limit(120s)
  sample = Sample { terms: Terms { pay: :yearly, year_start: each(0, 59) }, steps: [] }
  starts = year_starts_after(sample.date_at(0), sample.terms.year_start)
  last_day = shifted(starts[each(1, 51)], each(-1, 0, 1))
  lasts = Wait.of(time.days_between(sample.date_at(0), last_day)) else panic("it's in 55 years")
  expect_first_loss_to_be_told(sample, :award(lasts))
}

// The rules give about 750 hours by the end of 2029. Payroll gives more or less, as it rounds.
test "it holds if the two calculations reach a cap in different years" {
  terms = Terms { pay: :monthly, mode: each(Mode.up, Mode.down), grain: :hour }
  cap: Hours = if terms.mode is :up { 755 } else { 745 }
  expect_first_loss_to_be_told(Sample { terms, steps: [] }, :cap(cap))
}
