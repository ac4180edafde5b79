import unicode
import ./generated { Step, affordable, history_of, owner_count, some_worths }
import ./helpers { entry, paid_for, statement_of }

// The report's lines, each split into its cells.
fn rows_of(report: Str) -> List<List<Text>> {
  report.lines().map(line => {
    var cells = List<Text>()
    for cell in line.split_text("  ") {
      if not cell.is_blank() { cells.push(cell.trim()) }
    }

    cells
  })
}

test "the firm's part of an asset counts toward its cost" {
  history = statement_of([
    (:firm_deposit, 100),
    (:client_deposit("Ann"), 300),
    (:purchase("Flat"), 200),
    (:client_deposit("Bo"), 200),
    (:purchase("Car"), 300),
  ])

  printed = render(history)
  expect printed.contains("""
    Flat   Ann         100.00  50.00%
    Flat   (the firm)  100.00  50.00%
    Car    Ann         200.00  66.67%
    Car    Bo          100.00  33.33%

    Proportional
    """)

  expect printed.ends_with("""
    Flat   Ann         150.00  75.00%
    Flat   (the firm)   50.00  25.00%
    Car    Ann         112.50  37.50%
    Car    Bo          150.00  50.00%
    Car    (the firm)   37.50  12.50%

    """)
}

test "the firm owns the part of an asset that its repayment bought out" {
  history = statement_of([(:client_deposit("Ann"), 80), (:purchase("Flat"), 80), (:repayment, 60)])
  rows = rows_of(render(history))
  expect rows.count(row => row == ["Flat", "Ann", "20.00", "25.00%"]) == 3
  expect rows.count(row => row == ["Flat", "(the firm)", "60.00", "75.00%"]) == 3
}

test "a client's row can't pass for the firm's, the total or another client's" {
  history = statement_of([
    (:client_deposit("Total"), 1),
    (:client_deposit("(the firm)"), 2),
    (:client_deposit("Ann Lee"), 3),
    (:client_deposit("Ann\u{a0}Lee"), 4),
    (:client_deposit("Bo\u{a0}Day"), 5),
    (:firm_deposit, 6),
    (:client_deposit("Cy\tFox"), 7),
    (:client_deposit("Cy\u{fffd}Fox"), 8),
  ])

  // A table shows a tab as U+FFFD.
  expect rows_of(render(history)).last_items(8).map(row => row[..2].join(" ")) == [
    `"Total" 1.00`,
    `"(the firm)" 2.00`,
    "Ann Lee 7.00",
    "Bo\u{a0}Day 5.00",
    `"Cy\u{9}Fox" 7.00`,
    "\"Cy\u{fffd}Fox\" 8.00",
    "(the firm) 6.00",
    "Total 36.00",
  ]
}

test "an invisible character doesn't let a client pass for the total" {
  history = statement_of([(:client_deposit("To\u{ad}tal"), 1), (:client_deposit("Total"), 2)])
  expect rows_of(render(history)).last_items(2).map(row => row[..2].join(" "))
    == [`"To\u{ad}tal" 3.00`, "Total 3.00"]
}

const name_pieces: List<Text> = [
  "A",
  "Total",
  "(the firm)",
  "\"",
  " ",
  "\u{a0}",
  "\u{200b}",
  "\u{200e}",
  "\u{202e}",
  "\t",
  "\u{1}",
  `\u{200b}`,
]

// What a reader can make out of a printed line.
fn as_seen(line: Str) -> Text { unicode.words(line.replace("\u{200b}", "")).join(" ") }

test "no two rows of a table have labels that look the same" (
  drawn: List<(u8, u8, u8)>,
  are_assets: Bool,
) {
  var history = statement_of([(:firm_deposit, 1000)])
  for (first, second, third) in drawn {
    name = [first, second, third].map(pick => name_pieces.get(pick % 20) else "").join("")
    named = entry(if are_assets { :purchase(name) } else { :client_deposit(name) }, 0.01)
    if name.bytes.any(byte => byte.is_letter() or byte == '"') {
      history.add(named)
    } else {
      expect history.add(named) fails :no_name
    }
  }

  for part in render(history).split_text("\n\n") {
    // Only the figures have digits and a point.
    var labels = Set<Text>()
    for line in part.lines().filter(line => line.has('.')) {
      label = as_seen(line).split(' ').filter(word => not word.has('.')).join(" ")
      expect not label.is_empty() and not labels.has(label)
      labels.add(label)
    }
  }
}

test "every figure in a report is the traced one, beside the right name" (drawn: List<Step>) {
  history = history_of(affordable(drawn))
  var expected: List<List<Text>> = [["Remaining in the account: {shown(history.balance)}"]]
  expected.push(["Recovery: money in the account, and in assets at cost"])
  expected += expected_recoveries(history)
  if has_a_payout(history) { expected += expected_payouts(history) }
  for method in Method.all {
    expected.push([method.title])
    expected += expected_shares(history, tracing.follow(history, method))
  }

  printed = rows_of(render(history))
  expect printed.filter(row => not row.is_empty() and not row[0].starts_with("-")) == expected
}

test "apart from any surplus, worths only change the recoveries and add a column to the assets" (
  drawn: List<Step>,
  pennies: [u16?; 3],
) {
  history = history_of(affordable(drawn))
  worths = Valuation.of(history, some_worths(history, pennies))
  valued = Method.all.map(method => worths.apply(tracing.follow(history, method)))
  var expected = render(history).split_text("\n\n").map(rows_of)

  title = "Recovery: money in the account, and in assets at their worth"
  expected[1][0] = [title]
  expected[1][1] = ["-".repeat(title.size)]
  for column, found in valued {
    for at, amount in found.recoveries + [found.recoveries.sum()] {
      edit cells = expected[1][3 + at]
      cells[cells.size - 3 + column] = shown(amount)
    }
  }

  var asset_tables = 0
  for edit rows in expected {
    if rows[0][0] != "Asset" { continue }
    rows[0].push("Worth")
    for edit cells in rows[1..] {
      asset = history.assets().find(cells[0]) else panic("that's an asset")
      parts = valued[asset_tables].assets[asset]
      client = history.clients().find(cells[1])
      cells.push(shown(if client is some(at) { parts.clients[at] } else { parts.firm }))
    }

    asset_tables += 1
  }

  var printed = render(history, worths).split_text("\n\n").map(rows_of)
  if valued.any(found => found.surplus_pennies.any(extra => extra > 0)) {
    expect printed.remove(2)[0] == [surplus_title]
  }

  expect printed == expected
}

const surplus_title = "Surplus over what's owed, in nobody's recovery"

// Reads a figure of any size, which has to have its commas and two places.
fn pennies_in(cell: Str) -> i128 {
  for at, byte in cell.bytes {
    from_end = cell.size - at
    expect (byte == '.') == (from_end == 3)
      and (byte == ',') == (from_end > 3 and from_end % 4 == 3)
  }

  i128.parse(cell.replace(",", "").replace(".", ""))
}

// Adds up the figures that are this far from the end of the rows with this label.
fn figures_of(rows: [List<Text>], label: Str, label_at: Size, from_end: Size) -> i128 {
  var sum = i128(0)
  for row in rows {
    if row.get(label_at) == label { sum += pennies_in(row[row.size - from_end]) }
  }

  sum
}

test "a report shows each client's money and parts as recovery or surplus, whatever the worths" (
  drawn: List<Step>,
  pennies: [u16?; 3],
  are_huge: Bool,
) {
  history = history_of(affordable(drawn))
  var given = some_worths(history, pennies)
  for edit worth in given {
    if are_huge {
      worth.amount = Money.units(Int.max_value() - worth.amount.units)
    }
  }

  var tables = render(history, Valuation.of(history, given)).split_text("\n\n").map(rows_of)
  surplus: List<List<Text>> = if tables[2][0] == [surplus_title] { tables.remove(2) } else { [] }
  owners = tables.filter(rows => rows.any(row => row[0] == "Owner"))
  assets = tables.filter(rows => rows[0][0] == "Asset")

  var listed = List<Text>(), totals = List.filled(3, i128(0))
  for client in history.clients() {
    for method in 0..3 {
      parts = if assets.is_empty() { 0 } else { figures_of(assets[method], client, 1, 1) }
      extra = figures_of(surplus, client, 0, 3 - method)
      expect figures_of(tables[1], client, 0, 3 - method) + extra
        == figures_of(owners[method], client, 0, 3) + parts
      totals[method] += extra
      if extra > 0 { listed.push_unique(client) }
    }
  }

  // The table has just the clients who have a surplus, and is left out if there are none.
  expect surplus.is_empty() == listed.is_empty()
  if not surplus.is_empty() {
    expect surplus[3..].map(row => row[0]) == listed + ["Total"]
    expect surplus[surplus.size - 1][1..].map(pennies_in) == totals
  }
}

test "a surplus and its total are exact, even when they're more than any amount" {
  history = statement_of([
    (:client_deposit("Ann"), 3),
    (:client_deposit("Bo"), 1),
    (:purchase("A"), 1),
    (:purchase("B"), 1),
    (:purchase("C"), 1),
    (:purchase("D"), 1),
  ])

  most = Money.units(Int.max_value())
  given = history.assets().map(asset => valuation.Worth { asset, amount: most })
  rows = rows_of(render(history, Valuation.of(history, given)).split_text("\n\n")[2])
  expect rows[3..].map(row => row[..2].join(" ")) == [
    "Ann 276,701,161,105,643,271.21",
    "Bo 92,233,720,368,547,757.07",
    "Total 368,934,881,474,191,028.28",
  ]
}

// That tracing never overflows isn't proved, and the other generated amounts are small.
test "a statement whose deposits reach the largest total is reported" (drawn: List<(Step, u8)>) {
  var history = Statement.new(), room = Int.max_value(), owed = List.filled(owner_count, 0)
  for (step, divisor) in drawn {
    most = match step.action {
      :takes_to(_) => history.balance.units
      :pays_out(client) => min(history.balance.units, owed[client])
      else => room
    }

    pennies = most / (1 + Int(divisor))
    if pennies == 0 { continue }
    history.add(entry(step.kind(), Money.units(pennies)))
    if not step.is_outgoing() { room -= pennies }
    if step.action is :client_pays(client) { owed[client] += pennies }
    if step.action is :pays_out(client) { owed[client] -= pennies }
  }

  expect render(history).starts_with("Remaining in the account: {shown(history.balance)}\n")
}

fn shown(amount: Money) -> Text {
  "{(amount.units / 100).with_commas()}.{(amount.units % 100).zero_pad(2)}"
}

fn has_a_payout(history: Statement) -> Bool {
  history.movements.any(movement => movement is :payout(_, _))
}

// The payouts come from the statement, and not from the tracing.
fn paid_to(history: Statement, owner: Int) -> Money {
  history.movements.sum(movement => match movement {
    :payout(client, amount) if client == owner => amount
    else => 0
  })
}

fn without_payouts_if_none(history: Statement, take rows: List<List<Text>>) -> List<List<Text>> {
  if not has_a_payout(history) {
    for edit cells in rows { _ = cells.remove(2) }
  }

  rows
}

fn with_total(titles: [Text], labels: [Text], amounts: [List<Money>]) -> List<List<Text>> {
  var rows: List<List<Text>> = [copy titles], totals = List<Money>.filled(titles.size - 1, 0)
  for at, label in labels {
    rows.push([label] + amounts[at].map(shown))
    for column in 0..totals.size { totals[column] += amounts[at][column] }
  }

  rows.push(["Total"] + totals.map(shown))
  rows
}

fn expected_recoveries(history: Statement) -> List<List<Text>> {
  var amounts = List.filled(history.clients().size, List<Money>())
  for method in Method.all {
    for at, share in tracing.follow(history, method).clients {
      if method is :fifo { amounts[at] = [share.paid_in, paid_to(history, at + 1)] }
      amounts[at].push(share.paid_in - paid_to(history, at + 1) - share.spent)
    }
  }

  titles: List<Text> = [
    "Client",
    "Paid in",
    "Paid out",
    "First in, first out",
    "Proportional",
    "Rolling",
  ]
  without_payouts_if_none(history, with_total(titles, history.clients(), amounts))
}

fn expected_payouts(history: Statement) -> List<List<Text>> {
  by_fifo = tracing.follow(history, :fifo).paid_by_others else panic("it gives them")
  by_rolling = tracing.follow(history, :rolling).paid_by_others else panic("it gives them")

  var payees = List<Text>(), amounts = List<List<Money>>()
  for at, client in history.clients() {
    if history.movements.any(movement => movement is :payout(payee, _) and payee == at + 1) {
      payees.push(client)
      amounts.push([paid_to(history, at + 1), by_fifo[at], by_rolling[at]])
    }
  }

  var rows: List<List<Text>> = [["Payouts made with other owners' money"]]
  rows += with_total(["Client", "Paid out", "First in, first out", "Rolling"], payees, amounts)
  rows
}

fn expected_shares(history: Statement, traced: Tracing) -> List<List<Text>> {
  var owners = copy history.clients(), shares = copy traced.clients
  if traced.firm.paid_in > 0 {
    owners.push("(the firm)")
    shares.push(traced.firm)
  }

  amounts: List<List<Money>> = shares.map(share => [
    share.paid_in,
    share.paid_out,
    share.in_account,
    share.stakes.sum(),
    share.spent,
  ])
  titles: List<Text> = ["Owner", "Paid in", "Paid out", "In account", "In assets", "Spent"]
  var rows = without_payouts_if_none(history, with_total(titles, owners, amounts))

  if not history.assets().is_empty() { rows.push(["Asset", "Owner", "Stake", "Share"]) }
  for asset, name in history.assets() {
    cost = paid_for(history, asset).units
    for at, owner in owners {
      stake = shares[at].stakes[asset]
      hundredths = stake.units.mul_div(10_000, cost, :half_even) else panic("an asset has a cost")
      if stake > 0 {
        rows.push([name, owner, shown(stake), "{shown(Money.units(hundredths))}%"])
      }
    }
  }

  rows
}
