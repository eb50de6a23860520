// Follows the "Take by" rows of generated careers, to see that they're enough and no more.
import ./handbook
import ./helpers { day, number, ratio }
import ./officer {
  Booking, Column, booked, excuses_larger_figures, following, lost_after, reviewed, table_rows,
}
import ./report { write }
import ./review { Review }
import ./samples { Borrowing, Deadline, Pay, Sample, Step, Terms, Week, busy, shifted }

// Books each listed figure, up to `early` days ahead of its date, but not before it's granted.
fn bookings_for(sample: Sample, column: Column, early: Int = 0) -> List<Booking> {
  idle = reviewed(sample)
  granted = Arithmetic.all.flat_map(
    arithmetic => idle.outcomes[0].account(arithmetic).history.ledger.grants.map(each => each.date)
  )
  table_rows(write(idle, false), "Take by").map(words => {
    listed = Booking(words, column)
    latest_grant =
      granted.filter(date => date <= listed.take_by).max() else panic("what's lost was granted")
    Booking { ..listed, days_early: min(early, time.days_between(latest_grant, listed.take_by)) }
  })
}

fn expect_to_lose_none(sample: Sample, column: Column, early: Int = 0) {
  bookings = bookings_for(sample, column, early)
  became = following(sample, bookings, column)
  expect became is not :lost
  if column is :larger and became is :kept {
    again = write(Review(booked(sample, bookings), sample.last_day()), false)
    expect again.contains("No leave is lost by {sample.last_day()}.")
  }
}

test "taking the printed figures by their dates leaves nothing to lose" (
  sample: Sample,
  column: Column,
  early: u8,
) {
  set_time_limit(120s)
  expect_to_lose_none(sample, column, early)
}

test "the printed figures are enough under a cap, a carryover limit and a deadline together" {
  set_time_limit(120s)
  terms = Terms {
    pay: each(Pay.all),
    week: each(Week.all),
    cap: 90,
    cap_takes_newest: true,
    carryover: 40,
    deadline: Deadline { day: 90, is_at_end: true },
  }

  expect write(reviewed(busy(terms)), false).contains("Starts losing leave")
  expect_to_lose_none(busy(terms), each(Column.all))
}

// The first two rows are at offsets 11 and 39, and the larger figures overdraw in every case.
test "under a yearly limit, only a later absence that's overdrawn excuses the larger figures" {
  cases: List<(Step, Bool)> = [
    (Step { offset: 5, deed: :takes(99) }, false),
    (Step { offset: 39, deed: :takes(1) }, false),
    (Step { offset: 39, deed: :takes(99) }, true),
    (Step { offset: 50, deed: :takes(0) }, false),
    (Step { offset: 50, deed: :takes(99) }, true),
  ]
  (step, is_excused) = each(cases)
  terms = Terms { pay: :monthly, mode: :up, grain: :half_day, cap: 0, advance: Borrowing.a_year(2) }
  sample = Sample { terms, steps: [step] }
  bookings = bookings_for(sample, :larger)
  expect bookings[0].take_by == sample.date_at(11)
  expect Review(booked(sample, bookings), sample.last_day()).outcomes[0].is_overdrawn()
  expect excuses_larger_figures(sample, bookings) == is_excused
  expect_to_lose_none(sample, :larger)
}

test "the larger figures are enough unless they're excused, however soon they use a year's room" (
  sample: Sample,
  limit: u8,
  early: u8,
) {
  set_time_limit(120s)
  terms = Terms { ..sample.terms, advance: Borrowing.a_year(limit), cap: 0 }
  expect_to_lose_none(Sample { ..sample, terms }, :larger, early)
}

table own_column(arithmetic: Arithmetic) -> Column {
  :exact   => :rules
  :payroll => :payroll
}

fn expect_just_enough(sample: Sample, arithmetic: Arithmetic, rows: [Booking], date: Date) {
  earlier = rows.filter(each => each.take_by < date)
  var listed = number("0")
  for each in rows {
    if each.take_by == date { listed = listed.plus(each.days) }
  }

  enough = earlier + [Booking { take_by: date, days: listed }]
  expect lost_after(sample, enough, arithmetic, date).is_empty()

  // Each row so far was rounded up by less than 0.0001.
  less = listed.minus(ratio(rows.count(each => each.take_by <= date), 10_000))
  if less.sign() >= 0 {
    too_little = earlier + [Booking { take_by: date, days: less }]
    expect not lost_after(sample, too_little, arithmetic, date).is_empty()
  }
}

test "after the earlier rows, a date's figures are enough, and any less is too little" (
  sample: Sample,
  arithmetic: Arithmetic,
  pick: u8,
) {
  set_time_limit(120s)
  rows = bookings_for(sample, own_column(arithmetic))
  if rows.is_empty() { return }
  expect_just_enough(sample, arithmetic, rows, rows[Int(pick) % rows.size].take_by)
}

test "each date's figures are just enough, under either kind of cap with either kind of expiry" {
  set_time_limit(120s)
  expiring = each(
    Terms { pay: :monthly, lifetime: 9 },
    Terms { pay: :monthly, carryover: 60, deadline: Deadline { day: 90, is_at_end: true } },
  )
  sample = busy(Terms { ..expiring, cap: 70, cap_takes_newest: each(false, true) })
  arithmetic = each(Arithmetic.all)
  rows = bookings_for(sample, own_column(arithmetic))
  expect not rows.is_empty()
  for listed in rows { expect_just_enough(sample, arithmetic, rows, listed.take_by) }
}

fn expect_sound_advice(sample: Sample, arithmetic: Arithmetic, early: Int) {
  expect_to_lose_none(sample, own_column(arithmetic), early)
  rows = bookings_for(sample, own_column(arithmetic))
  if rows.is_empty() { return }
  expect_just_enough(sample, arithmetic, rows, rows[rows.size / 2].take_by)
}

// Each row asks for all the leave that's held, so rounding it up borrows a sliver.
test "the figures are just enough for a borrower who can keep no leave" (
  sample: Sample,
  advance: Borrowing,
  arithmetic: Arithmetic,
  early: u8,
) {
  set_time_limit(120s)
  steps = sample.steps
    + [Step { offset: 120, deed: :takes(255) }, Step { offset: 600, deed: :takes(255) }]
  expect_sound_advice(
    Sample { ..sample, terms: Terms { ..sample.terms, advance, cap: 0 }, steps },
    arithmetic,
    early,
  )
}

test "a report that ends on a date has all the rows up to it that a longer one has" (
  sample: Sample,
  pick: u8,
  is_eve: Bool,
) {
  set_time_limit(120s)
  stayer = Sample { ..sample, leaves: none }
  rows = table_rows(write(reviewed(stayer), false), "Take by")
  if rows.is_empty() { return }

  listed = day(rows[Int(pick) % rows.size][0])
  last_day = if is_eve { max(shifted(listed, -1), stayer.date_at(0)) } else { listed }
  steps = stayer.steps.filter(step => stayer.date_at(step.offset) <= last_day)
  shorter = Review(handbook.parse(Sample { ..stayer, steps }.text()), last_day)
  expect table_rows(write(shorter, false), "Take by")
    == rows.filter(words => day(words[0]) <= last_day)
}

test "taking just what an account loses, on its last days, leaves nothing to lose" (
  sample: Sample,
  arithmetic: Arithmetic,
) {
  set_time_limit(120s)
  day_length = number(sample.terms.week.day)
  bookings = sample.account(arithmetic).losses.map(loss => {
    Booking { take_by: loss.last_day_to_take(), days: loss.hours.over(day_length) }
  })

  // The account doesn't have the next morning's losses, so those weren't booked.
  last_day = sample.last_day()
  expect lost_after(sample, bookings, arithmetic, last_day).all(loss => loss.date > last_day)
}
