import ./account { Account, Totals }
import ./career { Measure }
import ./digits { contrasted }
import ./engine { Arithmetic }
import ./handbook
import ./helpers { basic_rules, career_of, day, full_timer, policy_with }
import ./model { modeled, ticks, total_at }
import ./officer { reviewed }
import ./report { write }
import ./review { Review }
import ./samples { Borrowing, Deadline, Grain, Lifetime, Mode, Pay, Sample, Terms, YearDay, busy }

fn others(lines: [Str]) -> List<Text> {
  find(lines.flat_map(line => rule.readings(1, line))).map(found => found.other.wording)
}

test "vague and conflicting lines are ambiguous" {
  vague = "carried leave expires on May 1"
  expect others([vague, vague]) == ["carried leave expires at the start of May 1"]
  expect others(["accrue monthly", "a day is 8 hours", "accrue yearly"]) == ["accrue yearly"]
  expect others(["promise 1 day a year", "promise 2 days a year after 0 years"]).size == 1
}

test "a repeated rule and a promise for longer service aren't ambiguous" {
  expect others(["a day is 8 hours", "A day is 8.0 hours"]).is_empty()
  expect others(["promise 20 days a year", "promise 25 days a year after 5 years"]).is_empty()
}

test "lines that come to the same thing aren't ambiguous" {
  (one, another) = each(
    ("carry over at most 5 days", "carry over at most 40 hours"),
    ("advance up to 5 days at a time", "advance up to 40 hours at a time"),
    ("promise 160 hours a year", "promise 20 days a year"),
    ("payroll rounds up to 0.5 days", "payroll rounds up to 4 hours"),
    (
      "accrue weekly from 2027-01-08, 52 times a year",
      "accrue weekly from 2027-01-01, 52 times a year",
    ),
    (
      "carried leave expires at the end of March 31",
      "carried leave expires at the start of April 1",
    ),
  )
  expect others(["a day is 8 hours", one, another]).is_empty()
}

test "lines that could agree are ambiguous if another rule, or its other reading, sets them apart" {
  hours = "carry over at most 40 hours"
  expect others(["a day is 7.5 hours", "carry over at most 5 days", hours]) == [hours]
  expect others(["a day is 8 hours", "a day is 7 hours", "carry over at most 5 days", hours])
    == ["a day is 7 hours", hours]
  april = "carried leave expires at the start of April 1"
  march = "carried leave expires at the end of March 31"
  expect others(["the leave year starts on April 1", march, april]) == [april]
  years = ["the leave year starts on May 1", "the leave year starts on April 1"]
  expect others(years + [march, april]) == [years[1], april]
}

test "another reading is reported once, however it's worded" {
  expect others(["a day is 8 hours", "cap the balance at 5 days", "cap the balance at 40 hours"])
    == ["cap the balance at 5 days, losing the leave that expires soonest"]
}

test "two advance lines agree only if their forms and hours do" {
  (one, another) = each(
    ("advance up to 5 days at a time", "advance up to 5 days a year"),
    ("advance up to 0 days at a time", "advance up to 0 days a year"),
    ("advance up to 5 days a year", "advance up to 5 hours a year"),
    ("advance up to 20 days a year", "advance the rest of the leave year"),
  )
  expect others(["a day is 8 hours", one, one, another, another]) == [another]
  expect others(["a day is 8 hours", "advance up to 5 days", "advance up to 40 hours a year"])
    == ["advance up to 5 days at a time"]
}

// Here a line's meaning is what it does to a career, whatever `agree` says.
fn figures(rules: Str) -> List<Totals> {
  account = Account(policy_with(rules), career_of(full_timer), day("2030-01-01"), :payroll)
  day("2026-01-01").through(day("2030-01-01")).map(date => account.on(date))
}

fn expect_report_just_if_figures_differ(context: Str, lines: [Text]) {
  outcomes = lines.map(line => figures("{line}\n{context}"))
  for i, one in lines {
    for j, another in lines {
      is_reported = not others(context.lines() + [one[..], another[..]]).is_empty()
      expect (one, another, is_reported) == (one, another, outcomes[i] != outcomes[j])
    }
  }
}

test "two amounts are reported just if they change a career's figures" {
  form = each(
    "promise @ a year",
    "carry over at most @",
    "payroll rounds up to @",
    "cap the balance at @, losing the newest leave",
  )
  amounts = ["2 days", "2.0 days", "3 days", "2 hours", "15 hours", "16 hours"]
  expect_report_just_if_figures_differ(
    "a day is {each("8", "7.5")} hours",
    amounts.map(amount => form.replace("@", amount)),
  )
}

test "two schedules are reported just if they change a career's figures" {
  var lines: List<Text> = ["accrue yearly", "accrue monthly", "accrue twice a month"]
  for payday in ["2026-01-01", "2025-12-25", "2026-01-15", "2028-01-01"] {
    lines.push("accrue weekly from {payday}, on every payday")
    lines.push("accrue weekly from {payday}, 52 times a year")
    lines.push("accrue fortnightly from {payday}, 26 times a year")
  }

  expect_report_just_if_figures_differ("a day is 8 hours", lines)
}

test "two deadlines are reported just if they change a career's figures" {
  set_time_limit(120s)
  days = ["February 27", "February 28", "February 29", "March 1", "December 31", "January 1"]
  lines = days.flat_map(date => {
    ["start", "end"].map(edge => "carried leave expires at the {edge} of {date}")
  })

  expect_report_just_if_figures_differ("the leave year starts on {each(days)}", lines)
}

// One matter, settled in two ways.
type Conflict =
  | pay([Pay; 2])
  | rounding([(Mode, Grain); 2])
  | year_start([YearDay; 2])
  | cap([(u8, Bool); 2])
  | carryover([u8; 2])
  | deadline([Deadline; 2])
  | lifetime([Lifetime; 2])
  | advance([Borrowing; 2])

fn Conflict.settled(self, terms: Terms, way: Int) -> Terms {
  match self {
    :pay(ways) => Terms { ..terms, pay: ways[way] }
    :rounding(ways) => Terms { ..terms, mode: ways[way].0, grain: ways[way].1 }
    // A sample's weekly paydays would move with its leave year, and be a second conflict.
    :year_start(ways) => Terms { ..terms, pay: :monthly, year_start: ways[way] }
    :cap(ways) => Terms { ..terms, cap: ways[way].0, cap_takes_newest: ways[way].1 }
    :carryover(ways) => Terms { ..terms, carryover: ways[way] }
    :deadline(ways) => Terms { ..terms, deadline: ways[way] }
    :lifetime(ways) => Terms { ..terms, lifetime: ways[way] }
    :advance(ways) => Terms { ..terms, advance: ways[way] }
  }
}

fn modeled_consequence(assumed: Sample, other: Sample) -> Text {
  runs = Arithmetic.all.map(each => (each, modeled(assumed, each), modeled(other, each)))
  for offset in 0..=assumed.last_offset() {
    for (arithmetic, ours, theirs) in runs {
      for measure in [Measure.earned, :taken, :expired, :remaining] {
        (before, after) = (total_at(ours, offset, measure), total_at(theirs, offset, measure))
        if before == after { continue }
        source = if arithmetic is :payroll { " by payroll" } else { "" }
        change = "{measure.name} {contrasted(after, before, ticks)}"
        return "Ann first differs on {assumed.date_at(offset)}{source}: {change}."
      }
    }
  }

  "No sample career's totals would change."
}

// Adds the conflict's second line to a handbook that has its first, and checks the report. Says
// whether that has a finding.
fn checked_conflict(sample: Sample, conflict: Conflict) -> Bool {
  assumed = Sample { ..sample, terms: conflict.settled(sample.terms, 0) }
  other = Sample { ..sample, terms: conflict.settled(sample.terms, 1) }
  (text, other_text) = (assumed.text(), other.text())
  lines = text.lines()
  added = other_text.lines().filter(line => not lines.has(line)).join("\n")
  if added.is_empty() { return false }

  book = handbook.parse(text.replace("career Ann", "{added}\ncareer Ann"))
  report = write(Review(book, assumed.last_day()), true)
  consequence = modeled_consequence(assumed, other)
  if report.starts_with("AMBIGUOUS") {
    expect report.lines()[4] == "    {consequence}"
  } else {
    // Two deadlines can agree, as the end of one day and the start of the next.
    expect conflict is :deadline(_) and consequence.starts_with("No sample career")
  }

  expect report.contains(write(reviewed(assumed), true).cut_text("0 ambiguous rules").0)
  report.starts_with("AMBIGUOUS")
}

test "a conflicting line is reported with its first effect, and changes nothing else" (
  sample: Sample,
  conflict: Conflict,
) {
  set_time_limit(120s)
  _ = checked_conflict(sample, conflict)
}

// Day 90 is March 31, and day 91 is April 1.
test "the end of March 31 conflicts with the start of April 1 only if the leave year starts then" {
  deadlines = [Deadline { day: 90, is_at_end: true }, Deadline { day: 91, is_at_end: false }]
  terms = Terms { pay: :monthly, year_start: each(0, 91) }
  expect checked_conflict(busy(terms), :deadline(deadlines)) == (terms.year_start == 91)
}

// Each matter that can be left vague. An @ stands for a figure, and a * for one of the choices.
table Matter | vague: Str                       | full: Str                                 | choices: Str {
  rounding   | "payroll rounds to @ hours"      | "payroll rounds * to @ hours"             | "half up/half even/down/up"
  cap        | "cap the balance at @ days"      | "cap the balance at @ days, losing the *" | "newest leave/leave that expires soonest"
  deadline   | "carried leave expires on May @" | "carried leave expires at the * of May @" | "end/start"
  schedule   | "accrue weekly from 2026-01-0@"  | "accrue weekly from 2026-01-0@, *"        | "on every payday/52 times a year"
  advance    | "advance up to @ days"           | "advance up to @ days *"                  | "at a time/a year"
}

// They aren't next to each other, since the end of one day agrees with the start of the next.
type OneOrThree = Int where 1 <= it <= 3 and it != 2

// A line is vague if it makes no choice.
data Worded { matter: Matter, figure: OneOrThree, choice: u8? }

fn Worded.meanings(self) -> List<Text> {
  all = @matter.choices.split('/').map(choice => {
    @matter.full.replace("*", choice).replace("@", "{@figure}").replace(",", "")
  })

  if @choice is some(index) { [all[Int(index) % all.size]] } else { all }
}

fn Worded.line(self) -> Text {
  if @choice is none { @matter.vague.replace("@", "{@figure}") } else { @meanings()[0] }
}

// These rules begin on line 4. Commas are left out, since they don't matter in a reading.
fn report_under(rules: [Text]) -> Text {
  events = "{full_timer}\n2026-01-05 takes 3 days\n2026-02-05 takes 3 days"
  text = "{basic_rules.lines()[..3].join("\n")}\n{rules.join("\n")}\ncareer Ann\n{events}"
  write(Review(handbook.parse(text), day("2027-06-01")), true).replace(",", "")
}

test "a matter's first fully worded line is assumed, and its other readings follow in order" (
  drawn: List<Worded>,
) {
  set_time_limit(120s)
  lines =
    drawn + [Matter.rounding, :schedule].map(matter => Worded { matter, figure: 1, choice: none })
  report = report_under(lines.map(each => each.line()))
  findings = report.split_text("\n\n").map(block => {
    block.lines().filter(line => not line.starts_with("    ")).join("\n")
  })

  var settled = List<Text>()
  for matter in Matter.all {
    assumed = lines.find_where(each => each.matter == matter and each.choice is not none)
      else lines.find_where(each => each.matter == matter)
      else continue
    settled.push(lines[assumed].meanings()[0])
    var seen: List<Text> = [lines[assumed].meanings()[0]]
    var expected = "AMBIGUOUS: line {assumed + 4}. Write just one of these.\n  {seen[0]}"
    for at, each in lines {
      if each.matter != matter { continue }
      for meaning in each.meanings() {
        if seen.has(meaning) { continue }
        seen.push(meaning)
        expected.add("\n  {meaning}{if at == assumed { "" } else { "  # from line {at + 4}" }}")
      }
    }

    expect findings.has(expected) == (seen.size > 1)
  }

  expect report.contains(report_under(settled).cut_text("0 ambiguous rules").0)
}
