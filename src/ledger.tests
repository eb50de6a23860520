import ./helpers { day }

fn amount(size: Int) -> Integer { Integer.from_int(size) }

fn Ledger.on(edit self, date: Str, take movement: Movement) {
  @post(Entry { date: day(date), movement })
}

// Grant 0 never expires, grant 1 expires in July, and grant 2 in April.
fn three_grants() -> Ledger {
  var ledger = Ledger()
  ledger.on("2026-01-01", :earn(amount(10), none))
  ledger.on("2026-01-02", :earn(amount(10), day("2026-07-01")))
  ledger.on("2026-01-03", :earn(amount(10), day("2026-04-01")))
  ledger
}

test "the totals follow the entries" {
  var ledger = three_grants()
  ledger.on("2026-03-31", :spend(2, amount(4)))
  expect ledger.has_overdue_leave(day("2026-04-01"))
    and not ledger.has_overdue_leave(day("2026-03-31"))
  ledger.on("2026-04-01", :forfeit(2, amount(6), :deadline))
  ledger.on("2026-04-01", :spend(1, amount(10)))
  ledger.on("2026-04-01", :spend(0, amount(1)))
  expect "{ledger.earned} {ledger.taken} {ledger.expired} {ledger.remaining}" == "30 15 6 9"
  expect not ledger.has_overdue_leave(day("2030-01-01"))
}

test "an entry that breaks a rule is refused, and changes nothing" {
  var ledger = three_grants()
  expect ledger.on("2026-02-01", :spend(each(0, 1), amount(1))) fails :not_soonest
  expect ledger.on("2026-02-01", :spend(2, amount(11))) fails :overdrawn
  expect ledger.on("2026-02-01", :spend(3, amount(1))) fails :unknown_grant
  expect ledger.on("2026-02-01", :spend(2, amount(-1))) fails :not_positive
  expect ledger.on("2026-02-01", :earn(amount(-1), none)) fails :not_positive
  expect ledger.on("2026-04-01", :spend(2, amount(1))) fails :wrong_expiry
  expect ledger.on("2026-03-31", :forfeit(2, amount(1), :deadline)) fails :wrong_expiry
  expect ledger.on("2026-04-01", :forfeit(2, amount(1), :cap)) fails :wrong_expiry
  expect ledger.on("2026-02-01", :refuse(amount(1))) fails :refused_with_leave_left
  expect ledger == three_grants()
}

// The limit is 10, and 6 were advanced.
fn in_debt(counting: Counting) -> Ledger {
  var ledger = Ledger()
  ledger.on("2026-01-01", :allow(amount(10), counting))
  ledger.on("2026-01-02", :advance(amount(6)))
  ledger
}

fn Ledger.described(self) -> Text {
  "{@earned} {@taken} {@remaining}, owes {@owed}, room {@room()}"
}

test "an advance is taken once, and repaying it makes room only under a limit on what's owed" {
  (counting, room) = each((Counting.at_a_time, 9), (Counting.a_year, 4))
  var ledger = in_debt(counting)
  expect ledger.described() == "0 6 -6, owes 6, room 4"
  ledger.on("2026-01-31", :earn(amount(5), none))
  ledger.on("2026-01-31", :repay(0, amount(5)))
  expect ledger.described() == "5 6 -1, owes 1, room {room}"
  expect ledger.grants[0].taken == amount(5)
}

test "a new limit leaves the debt as it is, and the room is never below zero" {
  (counting, room) = each((Counting.at_a_time, 0), (Counting.a_year, 2))
  var ledger = in_debt(counting)
  ledger.on("2026-02-01", :allow(amount(2), counting))
  expect ledger.described() == "0 6 -6, owes 6, room {room}"
}

test "leave is advanced just as far as there's room" {
  expect Ledger().room() == amount(0)
  var ledger = in_debt(each(Counting.all))
  expect ledger.on("2026-02-01", :advance(amount(5))) fails :beyond_room
  expect ledger.on("2026-02-01", :advance(amount(0))) fails :not_positive
  expect ledger.on("2026-02-01", :refuse(amount(1))) fails :refused_with_room_left
  ledger.on("2026-02-01", :advance(amount(4)))
  ledger.on("2026-02-01", :refuse(amount(1)))
}

test "leave that's held has to repay the debt first, and what expires soonest goes first" {
  var ledger = in_debt(:at_a_time)
  ledger.on("2026-01-31", :earn(amount(1), none))
  expect ledger.on("2026-01-31", :advance(amount(1))) fails :advanced_with_leave_left
  expect ledger.on("2026-01-31", :refuse(amount(1))) fails :refused_with_leave_left
  expect ledger.on("2026-01-31", :spend(0, amount(1))) fails :not_repaid
  expect ledger.on("2026-01-31", :forfeit(0, amount(1), :cap)) fails :not_repaid
  ledger.on("2026-01-31", :earn(amount(10), day("2026-04-01")))
  expect ledger.on("2026-01-31", :repay(0, amount(1))) fails :not_soonest
  expect ledger.on("2026-01-31", :repay(1, amount(7))) fails :overpaid
}
