// Reads generated careers' reports back, as the officer would.
import ./engine { Arithmetic }
import ./handbook
import ./helpers { day, number }
import ./samples { Deadline, Pay, Sample, Terms, Week, busy, shifted }

fn reviewed(sample: Sample, added: [Text] = []) -> Review {
  Review(handbook.parse("{sample.text()}\n{added.join("\n")}"), sample.last_day())
}

// Returns the words of each row of the table whose heading begins like this, if there is one.
fn table_rows(report: Str, heading: Str) -> List<List<Text>> {
  below = report.cut_text("\n  {heading}").1 else return []
  lines = below.cut_text("\n\n").0.lines()
  lines[1..].map(line => line.words().map(word => "{word}"))
}

type Column = rules | payroll | larger

// Takes each listed figure, up to `early` days ahead of its date, but not before it's granted.
fn following_advice(sample: Sample, column: Column, early: Int) -> Review {
  idle = reviewed(sample)
  granted = Arithmetic.all.flat_map(
    arithmetic => idle.outcomes[0].account(arithmetic).history.ledger.grants.map(each => each.date)
  )
  absences = table_rows(write(idle, false), "Take by").map(words => {
    [exact, payroll] = words.last_items(2).map(word => "{word.trim_prefix("~")}")
      else panic("a row ends with two figures")
    size = match column {
      :rules => exact
      :payroll => payroll
      :larger => if number(exact).minus(number(payroll)).sign() > 0 { exact } else { payroll }
    }

    last = day(words[0])
    latest_grant = granted.filter(date => date <= last).max() else panic("what's lost was granted")
    "{max(shifted(last, -early), latest_grant)} takes {size} days"
  })

  reviewed(sample, absences)
}

fn expect_to_lose_none(sample: Sample, column: Column, early: Int = 0) {
  advised = following_advice(sample, column, early)
  match column {
    :rules => expect advised.outcomes[0].exact.on(sample.last_day()).expired == number("0")
    :payroll => expect advised.outcomes[0].payroll.on(sample.last_day()).expired == number("0")
    :larger => expect write(advised, false).contains("No leave is lost by {sample.last_day()}.")
  }
}

test "taking the printed figures by their dates leaves nothing to lose" (
  sample: Sample,
  column: Column,
  early: u8,
) {
  set_time_limit(120s)
  expect_to_lose_none(sample, column, early)
}

test "so does taking them on their last days, under a cap, a carryover limit and a deadline" {
  set_time_limit(120s)
  terms = Terms {
    pay: each(Pay.all),
    week: each(Week.all),
    cap: 90,
    cap_takes_newest: true,
    carryover: 40,
    deadline: Deadline { day: 90, is_at_end: true },
  }

  expect write(reviewed(busy(terms)), false).contains("Starts losing leave")
  expect_to_lose_none(busy(terms), each(Column.all))
}
