// Words a review for the personnel officer.
import printf
import time { Date }
import unicode
import ./account { Account }
import ./advice { Advice }
import ./calendar
import ./effect { Effect }
import ./fraction { Fraction }
import ./ledger { Cause }
import ./notation { decimal }
import ./outcome { Outcome }
import ./review { AmbiguousRule, Review }
import ./verdict { Verdict }

pub fn write(review: Review, lists_grants: Bool) -> Text {
  var blocks = review.ambiguous_rules.map(ambiguous_rule)
  for index, outcome in review.outcomes {
    name = printf.replace_control_chars(outcome.career.name)
    blocks.push(
      "{name}, {outcome.career.start} to {outcome.last_day}, in {outcome.policy.unit.name}"
    )
    var parts: List<Text> = [
      shortfalls(outcome),
      totals(outcome),
      losses(outcome, review.advice[index]),
    ]
    if outcome.has_advances() {
      debt = leavers_debt(outcome).map(line => "\n{line}") else ""
      parts.push(advances(outcome) + debt)
    }

    if outcome.is_overdrawn() { parts.push(refusals(outcome)) }
    if not outcome.career.examples.is_empty() { parts.push(examples(outcome)) }
    if lists_grants {
      parts.push(grants(outcome, "Each grant, by the rules:", outcome.exact))
      parts.push(grants(outcome, "Each grant, by payroll:", outcome.payroll))
    }

    blocks += parts.map(part => indent(part))
  }

  blocks.push(summary(review))
  blocks.join("\n\n") + "\n"
}

fn summary(review: Review) -> Text {
  counts = [
    review.ambiguous_rules.size.with_noun("ambiguous rule", "ambiguous rules"),
    review.incorrect_examples().with_noun("incorrect example", "incorrect examples"),
    review.overdrawn_careers().with_noun("overdrawn career", "overdrawn careers"),
  ]
  "{counts.join(", ")}."
}

fn ambiguous_rule(rule: AmbiguousRule) -> Text {
  var lines: List<Text> = [
    "AMBIGUOUS: line {rule.assumed.line}. Write just one of these.",
    "  {rule.assumed.wording}",
    "    This report assumes this reading.",
  ]
  for other in rule.alternatives {
    source = if other.reading.line == rule.assumed.line {
      ""
    } else {
      "  # from line {other.reading.line}"
    }

    lines.push("  {other.reading.wording}{source}")
    lines += consequences(other.effect).map(line => "    {line}")
  }

  lines.join("\n")
}

fn consequences(effect: Effect) -> List<Text> {
  var lines = effect.differences.map(difference => {
    name = printf.replace_control_chars(difference.career)
    source = if difference.arithmetic is :payroll { " by payroll" } else { "" }
    (other, assumed) = (difference.other, difference.assumed)
    places = notation.places_to_tell_apart(other, assumed)
    change = "{decimal(other, places)} hours instead of {decimal(assumed, places)}"
    "{name} first differs on {difference.date}{source}: {difference.measure.name} {change}."
  })

  for judged in effect.overturned {
    status = if judged.is_correct() { "correct" } else { "incorrect" }
    lines.push("The example on line {judged.example.line} would be {status}.")
  }

  if lines.is_empty() { ["No sample career's totals would change."] } else { lines }
}

fn shortfalls(outcome: Outcome) -> Text {
  var rows: List<List<Text>> = [
    ["Leave year from", "By the rules", "By payroll", "Shortfall", "Accumulated"],
  ]
  year_start = outcome.policy.year_start
  var first = year_start.on_or_before(outcome.career.start)
  while first <= outcome.last_day {
    next = year_start.after(first)
    last = calendar.add_days(next, -1)
    exact = outcome.exact.between(first, last, :earned)
    payroll = outcome.payroll.between(first, last, :earned)
    accumulated = outcome.exact.on(last).earned.minus(outcome.payroll.on(last).earned)
    if first < outcome.last_day or exact.sign() > 0 {
      rows.push(row(outcome, ["{first}"], [exact, payroll, exact.minus(payroll), accumulated]))
    }

    first = next
  }

  tabulate(rows, labels: 1)
}

fn totals(outcome: Outcome) -> Text {
  tabulate(
    [
      ["On {outcome.last_day}", "Earned", "Taken", "Expired", "Remaining"],
      totals_row(outcome, "By the rules", outcome.exact),
      totals_row(outcome, "By payroll", outcome.payroll),
    ],
    labels: 1,
  )
}

fn totals_row(outcome: Outcome, label: Str, account: Account) -> List<Text> {
  closing = account.on(outcome.last_day)
  row(outcome, [label], [closing.earned, closing.taken, closing.expired, closing.remaining])
}

fn losses(outcome: Outcome, advice: Advice) -> Text {
  first = advice.first_loss else return "No leave is lost by {outcome.last_day}."

  var rows: List<List<Text>> = [["Take by", "Or lose it to", "By the rules", "By payroll"]]
  for listed in advice.rows.sorted_by(each => each.take_by()) {
    // These are rounded up, since whoever took any less would lose the rest.
    amounts = [listed.exact, listed.payroll]
    rows.push(
      row(outcome, [marked(outcome, listed.take_by()), reason(listed.cause)], amounts, :ceiling)
    )
  }

  "Starts losing leave on {first}.\n{tabulate(rows, labels: 2)}"
}

fn marked(outcome: Outcome, date: Date) -> Text {
  match (outcome.policy.is_closed_at_weekends, date.weekday()) {
    (true, 6) => "{date} (Saturday)"
    (true, 7) => "{date} (Sunday)"
    else => "{date}"
  }
}

table reason(cause: Cause) -> Str {
  :deadline  => "its expiry date"
  :carryover => "the carryover limit"
  :cap       => "the cap"
}

fn advances(outcome: Outcome) -> Text {
  heading: List<Text> = ["Advanced on", "By the rules", "Repaid on", "By payroll", "Repaid on"]
  rows = side_by_side(outcome, absent: ["0", "-"], account => account.advances.map(each => {
    repaid = each.repaid.map(date => "{date}") else "unpaid"
    Dated { date: each.date, cells: [figure(outcome, each.hours), repaid] }
  }))

  tabulate([heading] + rows, labels: 1)
}

fn leavers_debt(outcome: Outcome) -> Text? {
  (exact, payroll) = (outcome.exact.closing_debt(), outcome.payroll.closing_debt())
  if outcome.career.leaving is none or (exact.sign() == 0 and payroll.sign() == 0) { return none }
  "Leaves owing {figure(outcome, exact)} by the rules and {figure(outcome, payroll)} by payroll."
}

fn refusals(outcome: Outcome) -> Text {
  heading: List<Text> = ["Not covered on", "By the rules", "By payroll"]
  rows = side_by_side(outcome, absent: ["0"], account => account.refusals.map(each => {
    Dated { date: each.date, cells: [figure(outcome, each.hours)] }
  }))

  "OVERDRAWN: takes more leave than the balance holds.\n{tabulate([heading] + rows, labels: 1)}"
}

// One calculation's part of a row.
data Dated { date: Date, cells: List<Text> }

// Makes a row for each date that either calculation has, with the cells by the rules and then by
// payroll. A calculation that lacks the date gets the `absent` ones.
fn side_by_side(
  outcome: Outcome,
  absent: [Text],
  cells_of: fn(Account) -> List<Dated>,
) -> List<List<Text>> {
  exact = Map.of(cells_of(outcome.exact), each => (each.date, each.cells))
  payroll = Map.of(cells_of(outcome.payroll), each => (each.date, each.cells))
  Set.of(exact.keys() + payroll.keys()).keys().sorted().map(date => {
    ["{date}"] + (exact.get(date) else copy absent) + (payroll.get(date) else copy absent)
  })
}

fn grants(outcome: Outcome, title: Str, account: Account) -> Text {
  var rows: List<List<Text>> = [["Granted", "Last day", "Earned", "Taken", "Expired", "Remaining"]]
  for grant in account.history.ledger.grants {
    last_day = grant.expires.map(date => "{calendar.add_days(date, -1)}") else "none"
    amounts = [grant.earned, grant.taken, grant.expired, grant.remaining].map(
      amount => account.hours(amount)
    )
    rows.push(row(outcome, ["{grant.date}", last_day], amounts))
  }

  (zero, debt) = (Fraction.whole(0), account.closing_debt())
  if debt.sign() > 0 {
    rows.push(row(outcome, ["owed", "none"], [zero, debt, zero, zero.minus(debt)]))
  }

  "{title}\n{tabulate(rows, labels: 2)}"
}

fn examples(outcome: Outcome) -> Text { verdict.judge(outcome).map(example_lines).join("\n") }

fn example_lines(judged: Verdict) -> Text {
  example = judged.example
  since = example.since.map(date => " since {date}") else ""

  // Trailing zeros are kept, since the verdict depends on them.
  size = example.stated.size.fixed(example.places)
  stated = "{example.measure.name} {size} {example.stated.unit.name}"
  status = if judged.is_correct() { "Correct" } else { "INCORRECT" }
  heading = "{status}: line {example.line}, {stated}{since}, as of {example.date}."

  places = max(example.places, notation.usual_places)
  (exact, payroll) = (decimal(judged.exact, places), decimal(judged.payroll, places))
  match (judged.is_correct(), judged.payroll_agrees()) {
    (true, true) => heading
    (true, false) => "{heading}\n  But payroll gives {payroll}."
    (false, true) => "{heading}\n  That's payroll's figure. The rules give {exact}."
    (false, false) => "{heading}\n  The rules give {exact}, and payroll gives {payroll}."
  }
}

fn row(
  outcome: Outcome,
  take labels: List<Text>,
  amounts: [Fraction],
  rounding: Round = :half_up,
) -> List<Text> {
  labels + amounts.map(hours => figure(outcome, hours, rounding))
}

// Writes the hours in the report's unit.
fn figure(outcome: Outcome, hours: Fraction, rounding: Round = :half_up) -> Text {
  decimal(outcome.policy.in_unit(hours, outcome.policy.unit), rounding: rounding)
}

// The first columns are labels, and the rest are figures.
fn tabulate(rows: [List<Text>], labels: Size) -> Text {
  alignments = List.filled_by(rows[0].size, column => if column < labels {
    unicode.Align.left
  } else {
    :right
  })

  unicode.format_table(rows, alignments).trim_end()
}

fn indent(block: Str) -> Text { block.lines().map(line => "  {line}").join("\n") }
