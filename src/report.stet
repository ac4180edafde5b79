// Lays out the three methods' results for an accountant to read.
import unicode { Align }
import ./labels
import ./ledger { Share }
import ./money { Amount, Money }
import ./statement { Statement, firm }
import ./tracing { Method, Tracing }
import ./valuation { Valuation, Valued }

type Percent = Decimal(2)

// Compares each client's recovery under the methods, and then shows where each says the money went.
// Without a valuation, the assets count at cost.
pub fn render(history: Statement, worths: Valuation? = none) -> Text {
  tracings = Method.all.map(method => tracing.follow(history, method))
  valued: List<Valued?> = tracings.map(traced => worths?.apply(traced))
  basis = if worths is none { "cost" } else { "their worth" }
  clients = labels.of(history.clients())
  assets = labels.of(history.assets())
  has_payouts = history.movements.any(movement => movement is :payout(_, _))

  var sections: List<Text> = [
    "Remaining in the account: {figure(history.balance)}\n",
    heading("Recovery: money in the account, and in assets at {basis}")
      + comparison(clients, tracings, valued, has_payouts),
  ]

  surplus_pennies = valued.filter_map(at_worth => at_worth?.surplus_pennies)
  if surplus_pennies.any(column => column.any(pennies => pennies > 0)) {
    sections.push(
      heading("Surplus over what's owed, in nobody's recovery")
        + surpluses(clients, surplus_pennies)
    )
  }

  if has_payouts {
    sections.push(heading("Payouts made with other owners' money") + payouts(clients, tracings))
  }

  for at, method in Method.all {
    sections.push(heading(method.title) + whereabouts(clients, tracings[at], has_payouts))
    if not assets.is_empty() {
      sections.push(asset_owners(assets, clients, tracings[at], valued[at]))
    }
  }

  sections.join("\n")
}

fn comparison(clients: [Text], tracings: [Tracing], valued: [Valued?], has_payouts: Bool) -> Text {
  var titles = payment_titles(has_payouts)
  for method in Method.all { titles.push(method.title) }

  var sheet = Totaled.new("Client", titles)
  for at, client in clients {
    // What a client paid in and was paid is the same under every method.
    var amounts = payments(tracings[0].clients[at], has_payouts)
    for column, traced in tracings {
      amounts.push(match valued[column] {
        some(at_worth) => at_worth.recoveries[at]
        none => traced.clients[at].recovery()
      })
    }

    sheet.add(client, amounts)
  }

  sheet.finish()
}

// Has a column of pennies for each method. They can be too many for a Money, and so for `Totaled`.
fn surpluses(clients: [Text], columns: [List<i128>]) -> Text {
  var rows: List<List<Text>> = [["Client"]]
  for method in Method.all { rows[0].push(method.title) }
  for at, client in clients {
    if columns.any(column => column[at] > 0) {
      rows.push([client] + columns.map(column => wide_figure(column[at])))
    }
  }

  rows.push([labels.total] + columns.map(column => wide_figure(column.sum())))
  table_of(rows, label_count: 1)
}

// Shows whom the accountants might pursue, by the methods that can say.
fn payouts(clients: [Text], tracings: [Tracing]) -> Text {
  var titles: List<Text> = ["Paid out"], columns = List<List<Amount>>()
  for at, method in Method.all {
    if tracings[at].paid_by_others is some(column) {
      titles.push(method.title)
      columns.push(column)
    }
  }

  var sheet = Totaled.new("Client", titles)
  for at, client in clients {
    var amounts: List<Money> = [tracings[0].clients[at].paid_out]
    for column in columns { amounts.push(column[at]) }
    if amounts[0] > 0 { sheet.add(client, amounts) }
  }

  sheet.finish()
}

fn whereabouts(clients: [Text], traced: Tracing, has_payouts: Bool) -> Text {
  var sheet =
    Totaled.new("Owner", payment_titles(has_payouts) + ["In account", "In assets", "Spent"])
  for_each_owner(clients, traced, (_, owner, share) => {
    sheet.add(
      owner,
      payments(share, has_payouts) + [share.in_account, share.in_assets(), share.spent],
    )
  })

  sheet.finish()
}

fn payment_titles(has_payouts: Bool) -> List<Text> {
  if has_payouts { ["Paid in", "Paid out"] } else { ["Paid in"] }
}

fn payments(share: Share, has_payouts: Bool) -> List<Money> {
  if has_payouts { [share.paid_in, share.paid_out] } else { [share.paid_in] }
}

// A table of figures that ends with each column's total.
type Totaled { rows: List<List<Text>>, totals: List<Money> }

fn Totaled.new(label_title: Str, titles: [Text]) -> Totaled {
  var top: List<Text> = [label_title]
  top.extend(titles)
  Totaled { rows: [top], totals: List.filled(titles.size, 0) }
}

fn Totaled.add(edit self, label: Str, amounts: [Money]) {
  @rows.push(row(label, amounts))
  for column, amount in amounts { @totals[column] += amount }
}

fn Totaled.finish(edit self) -> Text {
  @rows.push(row(labels.total, @totals))
  table_of(@rows, label_count: 1)
}

fn asset_owners(assets: [Text], clients: [Text], traced: Tracing, valued: Valued?) -> Text {
  var rows: List<List<Text>> = [["Asset", "Owner", "Stake", "Share"]]
  if valued is not none { rows[0].push("Worth") }
  for at, asset in assets {
    cost = traced.firm.stakes[at] + traced.clients.sum(share => share.stakes[at])
    for_each_owner(clients, traced, (number, owner, share) => {
      stake = share.stakes[at]
      if stake > 0 {
        var cells: List<Text> = [asset, owner, figure(stake), percentage(stake, cost)]
        if valued is some(at_worth) {
          parts = at_worth.assets[at]
          cells.push(figure(if number == firm { parts.firm } else { parts.clients[number - 1] }))
        }

        rows.push(cells)
      }
    })
  }

  table_of(rows, label_count: 2)
}

// Visits the clients, and then the firm if it paid anything in, each with their number as an owner.
fn for_each_owner(clients: [Text], traced: Tracing, visit: fn(Size, Str, Share)) {
  for at, client in clients { visit(at + 1, client, traced.clients[at]) }
  if traced.firm.paid_in > 0 { visit(firm, labels.the_firm, traced.firm) }
}

fn heading(title: Str) -> Text { "{title}\n{"-".repeat(title.size)}\n" }

fn figure(amount: Money) -> Text { amount.text().with_commas() }

fn wide_figure(pennies: i128) -> Text {
  "{(pennies / 100).text().with_commas()}.{Int(pennies % 100).zero_pad(2)}"
}

fn percentage(stake: Money, cost: Money) -> Text {
  all: Percent = 100
  percent =
    all.mul_div(stake.units, cost.units, :half_even) else panic("a stake is part of the cost")
  "{percent}%"
}

fn row(label: Str, amounts: [Money]) -> List<Text> {
  var cells: List<Text> = [label]
  for amount in amounts { cells.push(figure(amount)) }
  cells
}

// Aligns the leading labels to the left, and the figures to the right.
fn table_of(rows: [List<Text>], label_count: Size) -> Text {
  alignments =
    List.filled_by(rows[0].size, at => if at < label_count { Align.left } else { Align.right })
  unicode.format_table(rows, alignments)
}
