import ./fraction { Fraction }
import ./handbook
import ./samples { Borrowing, Offset, Pay, Sample, Step, Terms, borrower }
import ./wording { Amount }

fn expect_same_as_whole(
  sample: Sample,
  added: [(Offset, u8)],
  stops: [Offset],
  arithmetic: Arithmetic,
) {
  steps = added.map(((offset, hours)) => Step { offset, deed: :takes(hours) })
  whole = Sample { ..sample, steps: sample.steps + steps }.account(arithmetic)
  taken = added.map(((offset, hours)) => Absence {
    date: sample.date_at(offset),
    amount: Amount { size: Fraction.whole(hours), unit: :hours },
  })

  book = handbook.parse(sample.text())
  policy = Policy(book.rules())
  var checkpoint = Checkpoint(policy, book.careers[0], sample.last_day(), arithmetic)
  for stop in stops.sorted() {
    date = min(sample.date_at(stop), sample.last_day())
    stretch = checkpoint.after_taking(taken, date)
    lost = whole.losses.filter(loss => checkpoint.date < loss.date <= date)
    expect stretch.losses.map(loss => (loss.date, loss.cause, loss.hours))
      == lost.map(loss => (loss.date, loss.cause, loss.hours))
    expect stretch.figure(date, :remaining) == whole.figure(date, :remaining)
    expect stretch.figure(date, :available) == whole.figure(date, :available)
    checkpoint.move_to(taken, date)
  }
}

test "a career that's followed in stretches has the same losses, balances and room" (
  sample: Sample,
  added: List<(Offset, u8)>,
  stops: [Offset; 6],
  arithmetic: Arithmetic,
) {
  set_time_limit(120s)
  expect_same_as_whole(sample, added, stops, arithmetic)
}

test "a borrower can be followed in stretches, even if more is owed than the limit allows" {
  advance = each(Borrowing.at_a_time(40), Borrowing.a_year(40), Borrowing.rest_of_year)
  terms = Terms { pay: each(Pay.yearly, Pay.monthly), advance, cap: 10, lifetime: 2 }
  stops: List<Offset> = [5, 29, 30, 70, 250, 260, 300, 345, 346, 350, 700, 829]
  expect_same_as_whole(borrower(terms), [], stops, each(Arithmetic.all))
}
