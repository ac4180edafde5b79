import random

fn on(day: Int, kind: Kind, amount: Money) -> Entry {
  Entry { date: time.Date.of(2024, 3, day) else panic("a day in March"), kind, amount }
}

test "entries become movements, and the balance follows them" {
  var statement = Statement.new()
  statement.add(on(1, :client_deposit("Ann"), 100))
  statement.add(on(1, :firm_deposit, 20.50))
  statement.add(on(2, :purchase("Yacht"), 30))
  statement.add(on(3, :withdrawal, 10))
  statement.add(on(4, :repayment, 5))

  expect statement.balance == 85.50
  expect statement.movements == [
    :deposit(1, 100),
    :deposit(firm, 20.50),
    :withdrawal(:asset(0), 30),
    :withdrawal(:spent, 10),
    :repayment(5),
  ]
}

test "a name is the same whatever its case or the spaces around it" {
  var statement = Statement.new()
  for client in [" Zoë ", "Bo", "ZOË"] { statement.add(on(1, :client_deposit(client), 10)) }
  for asset in ["Bo", "bo "] { statement.add(on(1, :purchase(asset), 1)) }

  expect statement.clients() == ["Zoë", "Bo"] and statement.assets() == ["Bo"]
  expect statement.movements[2] == :deposit(1, 10)
}

test "how an accent is typed doesn't matter, but the accent and the spaces within a name do" {
  var statement = Statement.new()
  for client in ["Zoë", "\u{a0}Zoe\u{308}", "Zoe", "Ann Lee", "AnnLee", "Ann"] {
    statement.add(on(1, :client_deposit(client), 10))
  }

  expect statement.clients() == ["Zoë", "Zoe", "Ann Lee", "AnnLee", "Ann"]
}

const spaces: List<Text> = [" ", "\t", "\n", "\r\n", "\u{85}", "\u{a0}", "\u{202f}", "\u{3000}"]

const unseen: List<Text> = [
  "\u{200b}",
  "\u{ad}",
  "\u{200e}",
  "\u{202e}",
  "\u{2060}",
  "\u{fe0f}",
  "\u{feff}",
  "\u{0}",
]

// Enters each name as a client and as an asset.
fn statement_naming(spellings: [Text]) -> Statement {
  var statement = Statement.new()
  for name in spellings {
    statement.add(on(1, :client_deposit(name), 2))
    statement.add(on(1, :purchase(name), 1))
  }

  statement
}

test "any run of white space between words is one space, and the first spelling is kept" {
  first = "Ann{each(spaces)}{each("", " ", "\u{200b} ")}Lee"
  statement = statement_naming([first, "AnnLee", "Ann Lee"])
  expect statement.clients() == [first, "AnnLee"] and statement.assets() == [first, "AnnLee"]
  expect statement.movements[4..] == statement.movements[..2]
}

test "a character that shows nothing is ignored anywhere, and doesn't divide words" {
  hidden = each(unseen)
  statement =
    statement_naming(["Zoë", "Zoe{hidden}\u{308}", "{hidden} Z{hidden}oë {hidden}", "Z oë"])
  expect statement.clients() == ["Zoë", "Z oë"] and statement.assets() == ["Zoë", "Z oë"]
}

test "a name with nothing to see is no name" {
  name = each(unseen) + each("", " ", "\u{a0}\u{ad}")
  var statement = statement_naming(["Ann"])
  expect statement.add(on(1, each(Kind.client_deposit(name), :purchase(name)), 1)) fails :no_name
  expect statement == statement_naming(["Ann"])
}

// Spells a name with other white space, and with unseen characters among its own.
fn disguised(name: Str, edit rng: random.Rng) -> Text {
  var spelled = ""
  for char in " {name} ".chars {
    for _ in 0..=(if char == ' ' { rng.below(3) } else { 0 }) {
      if char == ' ' {
        spelled.add(spaces[rng.below(spaces.size)])
      } else {
        spelled.push_char(char)
      }

      if rng.below(3) == 0 { spelled.add(unseen[rng.below(unseen.size)]) }
    }
  }

  spelled
}

test "however names are spaced or padded, the money goes to the same clients and assets" (
  picks: List<u8>,
  seed: u32,
) {
  choices: List<Text> = ["Ann Lee", "AnnLee", "An nLee", "Ann", "A n n", "Lee Ann"]
  plain = picks.map(pick => choices[Int(pick) % choices.size])
  var rng = random.new(seed)
  pasted = plain.map(name => disguised(name, edit rng))
  expect statement_naming(pasted).movements == statement_naming(plain).movements
}

// Spells a name with any of `choices` in place of each character that's one of them.
fn retyped(name: Str, choices: [Text], edit rng: random.Rng) -> Text {
  name.char_list()
    .map(char => if choices.has("{char}") { choices[rng.below(choices.size)] } else { "{char}" })
    .join("")
}

// Each name is a different one. However they're retyped, the deposits, purchases, payouts and
// worths find the same ones, and the first spelling is kept.
fn expect_retyping_changes_nothing(plain: [Text], choices: [Text], seed: u32) {
  var rng = random.new(seed)
  first = plain.map(name => retyped(name, choices, edit rng))
  var statement = statement_naming(first + plain.map(name => retyped(name, choices, edit rng)))
  expect statement.clients() == first and statement.assets() == first
  expect statement.movements == statement_naming(plain + plain).movements

  for at, name in plain {
    statement.add(on(1, :payout(retyped(name, choices, edit rng)), 1))
    expect statement.movements.last() == :payout(at + 1, 1)
    expect statement.find_asset(retyped(name, choices, edit rng)) == at
  }
}

test "whichever apostrophes are typed, a name is the same wherever it's matched" (seed: u32) {
  plain: List<Text> = ["O'Neil", "ONeil", "O Neil", "O''Neil", "'ONeil'", "ON'eil", "O`Neil", "'"]
  expect_retyping_changes_nothing(plain, ["'", "‘", "’"], seed)
}

test "whichever i is typed, a name is the same wherever it's matched" (seed: u32) {
  plain: List<Text> = ["Işik", "Isik", "Ilik", "Iik", "Ik", "ík", "i\u{323}k", "jk", "żi", "zi"]

  // The last two are İ as a letter and a dot, and what that becomes in lower case.
  expect_retyping_changes_nothing(plain, ["I", "i", "İ", "ı", "I\u{307}", "i\u{307}"], seed)
}

test "an entry that can't be traced is refused, and changes nothing" {
  var statement = Statement.new()
  statement.add(on(2, :client_deposit("Ann"), 100))
  before = copy statement

  expect statement.add(on(2, :client_deposit("Bo"), each(0, -1))) fails :not_positive
  expect statement.add(on(3, :client_deposit(" "), 1)) fails :no_name
  expect statement.add(on(3, :purchase(""), 1)) fails :no_name
  expect statement.add(on(1, :client_deposit("Bo"), 1)) fails :out_of_order(_)
  expect statement.add(on(3, :withdrawal, 100.01)) fails :overdrawn(100)
  expect statement.add(on(3, :purchase("Yacht"), 100.01)) fails :overdrawn(100)
  expect statement == before
}

test "an entry that has no name is refused first for its amount" {
  var statement = Statement.new()
  expect statement.add(on(1, :purchase(""), 1)) fails :overdrawn(0)

  statement.add(on(1, :firm_deposit, Money.units(Int.max_value())))
  expect statement.add(on(1, :client_deposit(""), 1)) fails :too_large
}

test "the account can be emptied, but its deposits can't outgrow a Money" {
  most = Money.units(Int.max_value())
  var statement = Statement.new()
  statement.add(on(1, :client_deposit("Ann"), most))
  statement.add(on(1, :withdrawal, most))

  expect statement.balance == 0
  expect statement.add(on(1, :repayment, 0.01)) fails :too_large
}

test "a payout goes to the client whose name it matches" {
  var statement = statement_naming(["Ann", "Bo Day"])
  statement.add(on(1, :payout(" bo\u{a0} DAY\u{200b}"), 1.50))
  expect statement.movements.last() == :payout(2, 1.50) and statement.balance == 0.50
  expect statement.clients() == ["Ann", "Bo Day"]
}

test "a payout is refused if it's to a stranger, is more than is owed or overdraws" {
  var statement = Statement.new()
  statement.add(on(1, :client_deposit("Ann"), 100))
  statement.add(on(1, :client_deposit("Bo"), 500))
  statement.add(on(1, :purchase("Van"), 400))
  statement.add(on(1, :payout("Ann"), 37))
  statement.add(on(1, :repayment, 7))
  before = copy statement

  expect statement.add(on(2, :payout(each("Cy", "Van", "", "\u{200b}")), 1)) fails :unknown_client
  expect statement.add(on(2, :payout("Ann"), each(63.01, 170.01))) fails :overpaid(63)
  expect statement.add(on(2, :payout("Bo"), 170.01)) fails :overdrawn(170)
  expect statement.add(on(2, :payout("Bo"), 0)) fails :not_positive
  expect statement == before

  statement.add(on(2, :payout("Ann"), 63))
  expect statement.add(on(2, :payout("Ann"), 0.01)) fails :overpaid(0)
  statement.add(on(2, :client_deposit("Ann"), 5))
  expect statement.add(on(2, :payout("Ann"), 5.01)) fails :overpaid(5)
}
