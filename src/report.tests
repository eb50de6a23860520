// Compares the tables in generated careers' reports with the model's figures.
import ./digits { shown }
import ./engine { Arithmetic }
import ./model { Day, modeled, ticks_a_day, total_at }
import ./officer { reviewed, table_rows }
import ./samples { Borrowing, Pay, Sample, Terms, borrower }

test "the printed totals are the model's" (sample: Sample) {
  set_time_limit(120s)
  rows = table_rows(write(reviewed(sample), false), "On {sample.last_day()}")
  expect rows.size == 2
  for index, arithmetic in [Arithmetic.exact, :payroll] {
    closing = modeled(sample, arithmetic)[sample.last_offset()].totals
    expect rows[index].last_items(4)
      == closing.map(count => shown(count, ticks_a_day(sample.terms)))
  }
}

test "each leave year's printed shortfall is the model's" (sample: Sample) {
  set_time_limit(120s)
  (exact, payroll) = (modeled(sample, :exact), modeled(sample, :payroll))
  starts = sample.date_at(-366)
    .through(sample.date_at(samples.span + 366))
    .filter(date => model.falls_on(sample.terms.year_start, date))
    .map(date => time.days_between(sample.date_at(0), date))

  var expected = List<List<Text>>()
  for index in 1..starts.size {
    (first, last) = (starts[index - 1], starts[index] - 1)
    owed = total_at(exact, last, :earned) - total_at(exact, first - 1, :earned)
    paid = total_at(payroll, last, :earned) - total_at(payroll, first - 1, :earned)
    accumulated = total_at(exact, last, :earned) - total_at(payroll, last, :earned)
    if last >= 0 and (first < sample.last_offset() or owed > 0) {
      figures =
        [owed, paid, owed - paid, accumulated].map(count => shown(count, ticks_a_day(sample.terms)))
      expected.push(["{sample.date_at(first)}"] + figures)
    }
  }

  expect table_rows(write(reviewed(sample), false), "Leave year from") == expected
}

test "the printed refusals are the model's" (sample: Sample) {
  set_time_limit(120s)
  (exact, payroll) = (modeled(sample, :exact), modeled(sample, :payroll))
  var expected = List<List<Text>>()
  for offset in 0..exact.size {
    refused = [exact[offset].refused, payroll[offset].refused]
    if refused.any(count => count > 0) {
      figures = refused.map(count => shown(count, ticks_a_day(sample.terms)))
      expected.push(["{sample.date_at(offset)}"] + figures)
    }
  }

  expect table_rows(write(reviewed(sample), false), "Not covered on") == expected
}

fn advance_words(sample: Sample, days: [Day], offset: Int) -> List<Text> {
  if days[offset].advanced == 0 { return ["0", "-"] }
  repaid = days.find_where(each => each.cleared.has(sample.date_at(offset)))
  [
    shown(days[offset].advanced, ticks_a_day(sample.terms)),
    repaid.map(later => "{sample.date_at(later)}") else "unpaid",
  ]
}

fn expect_modeled_advances(sample: Sample) {
  (exact, payroll) = (modeled(sample, :exact), modeled(sample, :payroll))
  var expected = List<List<Text>>()
  for offset in 0..exact.size {
    if exact[offset].advanced > 0 or payroll[offset].advanced > 0 {
      figures = advance_words(sample, exact, offset) + advance_words(sample, payroll, offset)
      expected.push(["{sample.date_at(offset)}"] + figures)
    }
  }

  debts = [exact, payroll].map(days => days[sample.last_offset()].owed)
  size = ticks_a_day(sample.terms)
  if sample.leaves is not none and debts.any(debt => debt > 0) {
    line =
      "Leaves owing {shown(debts[0], size)} by the rules and {shown(debts[1], size)} by payroll."
    expected.push(line.words().map(word => "{word}"))
  }

  report = write(reviewed(sample), true)
  expect table_rows(report, "Advanced on") == expected
  expect report.contains("Advanced on") == not expected.is_empty()
  for index, title in ["Each grant, by the rules:", "Each grant, by payroll:"] {
    rows = table_rows(report, title)
    debt = debts[index]
    owed: List<Text> = ["owed", "none", "0", shown(debt, size), "0", shown(-debt, size)]
    expect rows.filter(words => words[0] == "owed").size == if debt > 0 { 1 } else { 0 }
    if debt > 0 { expect rows[rows.size - 1] == owed }
  }
}

test "the printed advances, repayments and closing debts are the model's" (sample: Sample) {
  set_time_limit(120s)
  expect_modeled_advances(sample)
}

test "a borrower's printed advances and debts are the model's, whether they stay or leave" {
  set_time_limit(120s)
  advance: Borrowing = :at_a_time(40)
  terms = Terms { pay: each(Pay.yearly, Pay.monthly), grain: :half_day, advance }
  expect_modeled_advances(Sample { ..borrower(terms), leaves: each(none, 30, 200, 350) })
}
