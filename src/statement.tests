fn on(day: Int, kind: Kind, amount: Money) -> Entry {
  Entry { date: time.Date.of(2024, 3, day) else panic("a day in March"), kind, amount }
}

test "entries become movements, and the balance follows them" {
  var statement = Statement.new()
  statement.add(on(1, :client_deposit("Ann"), 100))
  statement.add(on(1, :firm_deposit, 20.50))
  statement.add(on(2, :purchase("Yacht"), 30))
  statement.add(on(3, :withdrawal, 10))
  statement.add(on(4, :repayment, 5))

  expect statement.balance == 85.50
  expect statement.movements == [
    :deposit(1, 100),
    :deposit(firm, 20.50),
    :withdrawal(:asset(0), 30),
    :withdrawal(:spent, 10),
    :repayment(5),
  ]
}

test "a name is the same whatever its case or the spaces around it" {
  var statement = Statement.new()
  for client in [" Zoë ", "Bo", "ZOË"] { statement.add(on(1, :client_deposit(client), 10)) }
  for asset in ["Bo", "bo "] { statement.add(on(1, :purchase(asset), 1)) }

  expect statement.clients() == ["Zoë", "Bo"] and statement.assets() == ["Bo"]
  expect statement.movements[2] == :deposit(1, 10)
}

test "how an accent is typed doesn't matter, but the accent and the spaces within a name do" {
  var statement = Statement.new()
  for client in ["Zoë", "\u{a0}Zoe\u{308}", "Zoe", "Ann Lee", "AnnLee", "Ann"] {
    statement.add(on(1, :client_deposit(client), 10))
  }

  expect statement.clients() == ["Zoë", "Zoe", "Ann Lee", "AnnLee", "Ann"]
}

test "an entry that can't be traced is refused, and changes nothing" {
  var statement = Statement.new()
  statement.add(on(2, :client_deposit("Ann"), 100))
  before = copy statement

  expect statement.add(on(2, :client_deposit("Bo"), each(0, -1))) fails :not_positive
  expect statement.add(on(3, :client_deposit(" "), 1)) fails :no_name
  expect statement.add(on(3, :purchase(""), 1)) fails :no_name
  expect statement.add(on(1, :client_deposit("Bo"), 1)) fails :out_of_order(_)
  expect statement.add(on(3, :withdrawal, 100.01)) fails :overdrawn(100)
  expect statement.add(on(3, :purchase("Yacht"), 100.01)) fails :overdrawn(100)
  expect statement == before
}

test "the account can be emptied, but its deposits can't outgrow a Money" {
  most = Money.units(Int.max_value())
  var statement = Statement.new()
  statement.add(on(1, :client_deposit("Ann"), most))
  statement.add(on(1, :withdrawal, most))

  expect statement.balance == 0
  expect statement.add(on(1, :repayment, 0.01)) fails :too_large
}
