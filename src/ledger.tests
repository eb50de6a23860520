import ./helpers { day }

fn amount(size: Int) -> Integer { Integer.from_int(size) }

fn Ledger.on(edit self, date: Str, take movement: Movement) {
  @post(Entry { date: day(date), movement })
}

// Grant 0 never expires, grant 1 expires in July, and grant 2 in April.
fn three_grants() -> Ledger {
  var ledger = Ledger()
  ledger.on("2026-01-01", :earn(amount(10), none))
  ledger.on("2026-01-02", :earn(amount(10), day("2026-07-01")))
  ledger.on("2026-01-03", :earn(amount(10), day("2026-04-01")))
  ledger
}

test "the totals follow the entries" {
  var ledger = three_grants()
  ledger.on("2026-03-31", :spend(2, amount(4)))
  expect ledger.has_overdue_leave(day("2026-04-01"))
    and not ledger.has_overdue_leave(day("2026-03-31"))
  ledger.on("2026-04-01", :forfeit(2, amount(6), :deadline))
  ledger.on("2026-04-01", :spend(1, amount(10)))
  ledger.on("2026-04-01", :spend(0, amount(1)))
  expect "{ledger.earned} {ledger.taken} {ledger.expired} {ledger.remaining}" == "30 15 6 9"
  expect not ledger.has_overdue_leave(day("2030-01-01"))
}

test "an entry that breaks a rule is refused, and changes nothing" {
  var ledger = three_grants()
  expect ledger.on("2026-02-01", :spend(each(0, 1), amount(1))) fails :not_soonest
  expect ledger.on("2026-02-01", :spend(2, amount(11))) fails :overdrawn
  expect ledger.on("2026-02-01", :spend(3, amount(1))) fails :unknown_grant
  expect ledger.on("2026-02-01", :spend(2, amount(-1))) fails :not_positive
  expect ledger.on("2026-02-01", :earn(amount(-1), none)) fails :not_positive
  expect ledger.on("2026-04-01", :spend(2, amount(1))) fails :wrong_expiry
  expect ledger.on("2026-03-31", :forfeit(2, amount(1), :deadline)) fails :wrong_expiry
  expect ledger.on("2026-04-01", :forfeit(2, amount(1), :cap)) fails :wrong_expiry
  expect ledger.on("2026-02-01", :refuse(amount(1))) fails :refused_with_leave_left
  expect ledger == three_grants()
}
