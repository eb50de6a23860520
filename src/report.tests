// Reads generated careers' reports back, as the officer would.
import random
import ./career { Measure }
import ./digits { Places, contrasted, is_exact, last_place_units, shown, written }
import ./engine { Arithmetic }
import ./handbook
import ./helpers { basic_rules, day, full_timer }
import ./model { Day, modeled, ticks, ticks_a_day, total_at }
import ./officer { reviewed, table_rows }
import ./samples {
  Borrowing, Bunched, Deadline, Grain, Lifetime, Mode, Offset, Pay, Sample, Terms, YearDay,
  borrower,
}
import ./wording { Unit }

test "the printed totals are the model's" (sample: Sample) {
  set_time_limit(120s)
  rows = table_rows(write(reviewed(sample), false), "On {sample.last_day()}")
  expect rows.size == 2
  for index, arithmetic in [Arithmetic.exact, :payroll] {
    closing = modeled(sample, arithmetic)[sample.last_offset()].totals
    expect rows[index].last_items(4)
      == closing.map(count => shown(count, ticks_a_day(sample.terms)))
  }
}

test "each leave year's printed shortfall is the model's" (sample: Sample) {
  set_time_limit(120s)
  (exact, payroll) = (modeled(sample, :exact), modeled(sample, :payroll))
  starts = sample.date_at(-366)
    .through(sample.date_at(samples.span + 366))
    .filter(date => model.falls_on(sample.terms.year_start, date))
    .map(date => time.days_between(sample.date_at(0), date))

  var expected = List<List<Text>>()
  for index in 1..starts.size {
    (first, last) = (starts[index - 1], starts[index] - 1)
    owed = total_at(exact, last, :earned) - total_at(exact, first - 1, :earned)
    paid = total_at(payroll, last, :earned) - total_at(payroll, first - 1, :earned)
    accumulated = total_at(exact, last, :earned) - total_at(payroll, last, :earned)
    if last >= 0 and (first < sample.last_offset() or owed > 0) {
      figures =
        [owed, paid, owed - paid, accumulated].map(count => shown(count, ticks_a_day(sample.terms)))
      expected.push(["{sample.date_at(first)}"] + figures)
    }
  }

  expect table_rows(write(reviewed(sample), false), "Leave year from") == expected
}

type Slip = Int where -1 <= it <= 1

// An example that prints the rules' figure or payroll's, and is off by `slip` in its last place.
data Printed {
  offset: Offset,
  days_back: Offset?,
  measure: Measure,
  unit: Unit,
  places: Places,
  source: Arithmetic,
  slip: Slip,
}

// An example's line, and what the report should say about it.
data Case { line: Text, verdict: Text, is_correct: Bool }

fn Printed.worked_out(self, sample: Sample, line: Int, exact: [Day], payroll: [Day]) -> Case {
  last = @offset % (sample.last_offset() + 1)
  first = if @measure is :remaining | :owed | :available {
    none
  } else {
    @days_back.map(back => last - back)
  }

  eve = (first else 0) - 1
  owed = total_at(exact, last, @measure) - total_at(exact, eve, @measure)
  paid = total_at(payroll, last, @measure) - total_at(payroll, eve, @measure)
  size = if @unit is :days { ticks_a_day(sample.terms) } else { ticks }
  stated =
    (last_place_units(if @source is :exact { owed } else { paid }, size, @places) + @slip).abs()
  [by_rules, by_payroll] = [owed, paid].map(count => {
    last_place_units(count, size, @places) == stated and (@places > 0 or is_exact(count, size, 0))
  }) else panic("there are two figures")

  since = first.map(offset => " since {sample.date_at(offset)}") else ""
  words = "{@measure.name} {written(stated, @places)} {@unit.name}{since}"
  (rules_give, payroll_gives) =
    (shown(owed, size, max(@places, 4)), shown(paid, size, max(@places, 4)))
  detail = match (by_rules, by_payroll) {
    (true, true) => ""
    (true, false) => "    But payroll gives {payroll_gives}.\n"
    (false, true) => "    That's payroll's figure. The rules give {rules_give}.\n"
    (false, false) => "    The rules give {rules_give}, and payroll gives {payroll_gives}.\n"
  }

  status = if by_rules { "Correct" } else { "INCORRECT" }
  date = sample.date_at(last)
  Case {
    line: "{date} example: {words}",
    verdict: "  {status}: line {line}, {words}, as of {date}.\n{detail}",
    is_correct: by_rules,
  }
}

test "each example is quoted as it's written, and is correct just if the model gives it" (
  sample: Sample,
  printed: List<Printed>,
) {
  set_time_limit(120s)
  (exact, payroll) = (modeled(sample, :exact), modeled(sample, :payroll))
  first_line = sample.text().lines().size + 1
  cases = List.filled_by(
    printed.size,
    at => printed[at].worked_out(sample, first_line + at, exact, payroll),
  )
  report = write(reviewed(sample, cases.map(each => each.line)), false)
  for each in cases { expect report.contains(each.verdict) }
  expect report.count("But payroll gives")
    == cases.count(each => each.verdict.contains("But payroll"))
  expect report.contains(", {cases.count(each => not each.is_correct)} incorrect example")
}

// The examples keep their places, since the report gives their line numbers.
fn expect_same_report_in_any_order(sample: Sample, seed: u8) {
  text = sample.text()
  (rules, some(events)) = text.cut_text("career Ann\n") else panic("a sample has a career")
  examples = Measure.all.map(measure => "{sample.last_day()} example: {measure.name} 0 days")
  var shuffled = events.lines(), rng = random.new(seed)
  rng.shuffle(edit shuffled)
  reports = [events.lines(), events.lines().reversed(), shuffled].map(lines => {
    book = handbook.parse("{rules}career Ann\n{lines.join("\n")}\n{examples.join("\n")}")
    write(Review(book, sample.last_day()), false)
  })

  expect reports[0] == reports[1] and reports[0] == reports[2]
}

test "the order of a career's lines changes nothing in its report" (
  sample: Sample,
  bunched: Bunched,
  seed: u8,
) {
  set_time_limit(120s)
  expect_same_report_in_any_order(sample, seed)
  expect_same_report_in_any_order(bunched.sample(), seed)
}

test "the printed refusals are the model's" (sample: Sample) {
  set_time_limit(120s)
  (exact, payroll) = (modeled(sample, :exact), modeled(sample, :payroll))
  var expected = List<List<Text>>()
  for offset in 0..exact.size {
    refused = [exact[offset].refused, payroll[offset].refused]
    if refused.any(count => count > 0) {
      figures = refused.map(count => shown(count, ticks_a_day(sample.terms)))
      expected.push(["{sample.date_at(offset)}"] + figures)
    }
  }

  expect table_rows(write(reviewed(sample), false), "Not covered on") == expected
}

fn advance_words(sample: Sample, days: [Day], offset: Int) -> List<Text> {
  if days[offset].advanced == 0 { return ["0", "-"] }
  repaid = days.find_where(each => each.cleared.has(sample.date_at(offset)))
  [
    shown(days[offset].advanced, ticks_a_day(sample.terms)),
    repaid.map(later => "{sample.date_at(later)}") else "unpaid",
  ]
}

fn expect_modeled_advances(sample: Sample) {
  (exact, payroll) = (modeled(sample, :exact), modeled(sample, :payroll))
  var expected = List<List<Text>>()
  for offset in 0..exact.size {
    if exact[offset].advanced > 0 or payroll[offset].advanced > 0 {
      figures = advance_words(sample, exact, offset) + advance_words(sample, payroll, offset)
      expected.push(["{sample.date_at(offset)}"] + figures)
    }
  }

  debts = [exact, payroll].map(days => days[sample.last_offset()].owed)
  size = ticks_a_day(sample.terms)
  if sample.leaves is not none and debts.any(debt => debt > 0) {
    line =
      "Leaves owing {shown(debts[0], size)} by the rules and {shown(debts[1], size)} by payroll."
    expected.push(line.words().map(word => "{word}"))
  }

  report = write(reviewed(sample), true)
  expect table_rows(report, "Advanced on") == expected
  expect report.contains("Advanced on") == not expected.is_empty()
  for index, title in ["Each grant, by the rules:", "Each grant, by payroll:"] {
    rows = table_rows(report, title)
    debt = debts[index]
    owed: List<Text> = ["owed", "none", "0", shown(debt, size), "0", shown(-debt, size)]
    expect rows.filter(words => words[0] == "owed").size == if debt > 0 { 1 } else { 0 }
    if debt > 0 { expect rows[rows.size - 1] == owed }
  }
}

test "the printed advances, repayments and closing debts are the model's" (sample: Sample) {
  set_time_limit(120s)
  expect_modeled_advances(sample)
}

test "a borrower's printed advances and debts are the model's, whether they stay or leave" {
  set_time_limit(120s)
  advance: Borrowing = :at_a_time(40)
  terms = Terms { pay: each(Pay.yearly, Pay.monthly), grain: :half_day, advance }
  expect_modeled_advances(Sample { ..borrower(terms), leaves: each(none, 30, 200, 350) })
}

// One matter, settled in two ways.
type Conflict =
  | pay([Pay; 2])
  | rounding([(Mode, Grain); 2])
  | year_start([YearDay; 2])
  | cap([(u8, Bool); 2])
  | carryover([u8; 2])
  | deadline([Deadline; 2])
  | lifetime([Lifetime; 2])
  | advance([Borrowing; 2])

fn Conflict.settled(self, terms: Terms, way: Int) -> Terms {
  match self {
    :pay(ways) => Terms { ..terms, pay: ways[way] }
    :rounding(ways) => Terms { ..terms, mode: ways[way].0, grain: ways[way].1 }
    // A sample's weekly paydays would move with its leave year, and be a second conflict.
    :year_start(ways) => Terms { ..terms, pay: :monthly, year_start: ways[way] }
    :cap(ways) => Terms { ..terms, cap: ways[way].0, cap_takes_newest: ways[way].1 }
    :carryover(ways) => Terms { ..terms, carryover: ways[way] }
    :deadline(ways) => Terms { ..terms, deadline: ways[way] }
    :lifetime(ways) => Terms { ..terms, lifetime: ways[way] }
    :advance(ways) => Terms { ..terms, advance: ways[way] }
  }
}

fn modeled_consequence(assumed: Sample, other: Sample) -> Text {
  runs = Arithmetic.all.map(each => (each, modeled(assumed, each), modeled(other, each)))
  for offset in 0..=assumed.last_offset() {
    for (arithmetic, ours, theirs) in runs {
      for measure in [Measure.earned, :taken, :expired, :remaining] {
        (before, after) = (total_at(ours, offset, measure), total_at(theirs, offset, measure))
        if before == after { continue }
        source = if arithmetic is :payroll { " by payroll" } else { "" }
        change = "{measure.name} {contrasted(after, before, ticks)}"
        return "Ann first differs on {assumed.date_at(offset)}{source}: {change}."
      }
    }
  }

  "No sample career's totals would change."
}

test "a conflicting line is reported with its first effect, and changes nothing else" (
  sample: Sample,
  conflict: Conflict,
) {
  set_time_limit(120s)
  assumed = Sample { ..sample, terms: conflict.settled(sample.terms, 0) }
  other = Sample { ..sample, terms: conflict.settled(sample.terms, 1) }
  (text, other_text) = (assumed.text(), other.text())
  lines = text.lines()
  added = other_text.lines().filter(line => not lines.has(line)).join("\n")
  if added.is_empty() { return }

  book = handbook.parse(text.replace("career Ann", "{added}\ncareer Ann"))
  report = write(Review(book, assumed.last_day()), true)
  consequence = modeled_consequence(assumed, other)
  if report.starts_with("AMBIGUOUS") {
    expect report.lines()[4] == "    {consequence}"
  } else {
    // Two deadlines can agree, as the end of one day and the start of the next.
    expect conflict is :deadline(_) and consequence.starts_with("No sample career")
  }

  expect report.contains(write(reviewed(assumed), true).cut_text("0 ambiguous rules").0)
}

// Each matter that can be left vague. An @ stands for a figure, and a * for one of the choices.
table Matter | vague: Str                       | full: Str                                 | choices: Str {
  rounding   | "payroll rounds to @ hours"      | "payroll rounds * to @ hours"             | "half up/half even/down/up"
  cap        | "cap the balance at @ days"      | "cap the balance at @ days, losing the *" | "newest leave/leave that expires soonest"
  deadline   | "carried leave expires on May @" | "carried leave expires at the * of May @" | "end/start"
  schedule   | "accrue weekly from 2026-01-0@"  | "accrue weekly from 2026-01-0@, *"        | "on every payday/52 times a year"
  advance    | "advance up to @ days"           | "advance up to @ days *"                  | "at a time/a year"
}

// They aren't next to each other, since the end of one day agrees with the start of the next.
type OneOrThree = Int where 1 <= it <= 3 and it != 2

// A line is vague if it makes no choice.
data Worded { matter: Matter, figure: OneOrThree, choice: u8? }

fn Worded.meanings(self) -> List<Text> {
  all = @matter.choices.split('/').map(choice => {
    @matter.full.replace("*", choice).replace("@", "{@figure}").replace(",", "")
  })

  if @choice is some(index) { [all[Int(index) % all.size]] } else { all }
}

fn Worded.line(self) -> Text {
  if @choice is none { @matter.vague.replace("@", "{@figure}") } else { @meanings()[0] }
}

// These rules begin on line 4. Commas are left out, since they don't matter in a reading.
fn report_under(rules: [Text]) -> Text {
  events = "{full_timer}\n2026-01-05 takes 3 days\n2026-02-05 takes 3 days"
  text = "{basic_rules.lines()[..3].join("\n")}\n{rules.join("\n")}\ncareer Ann\n{events}"
  write(Review(handbook.parse(text), day("2027-06-01")), true).replace(",", "")
}

test "a matter's first fully worded line is assumed, and its other readings follow in order" (
  drawn: List<Worded>,
) {
  set_time_limit(120s)
  lines =
    drawn + [Matter.rounding, :schedule].map(matter => Worded { matter, figure: 1, choice: none })
  report = report_under(lines.map(each => each.line()))
  findings = report.split_text("\n\n").map(block => {
    block.lines().filter(line => not line.starts_with("    ")).join("\n")
  })

  var settled = List<Text>()
  for matter in Matter.all {
    assumed = lines.find_where(each => each.matter == matter and each.choice is not none)
      else lines.find_where(each => each.matter == matter)
      else continue
    settled.push(lines[assumed].meanings()[0])
    var seen: List<Text> = [lines[assumed].meanings()[0]]
    var expected = "AMBIGUOUS: line {assumed + 4}. Write just one of these.\n  {seen[0]}"
    for at, each in lines {
      if each.matter != matter { continue }
      for meaning in each.meanings() {
        if seen.has(meaning) { continue }
        seen.push(meaning)
        expected.add("\n  {meaning}{if at == assumed { "" } else { "  # from line {at + 4}" }}")
      }
    }

    expect findings.has(expected) == (seen.size > 1)
  }

  expect report.contains(report_under(settled).cut_text("0 ambiguous rules").0)
}
