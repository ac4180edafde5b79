// Lays out the three methods' results for an accountant to read.
import ./labels
import ./ledger { Share }
import ./money { Amount, Money }
import ./statement { Statement, firm }
import ./tables { Totaled, figure, heading }
import ./tracing { Method, Tracing }
import ./valuation { Valuation, Valued }

type Percent = Decimal(2)

// Compares each client's recovery under the methods, and then shows where each says the money went.
// Without a valuation, the assets count at cost.
pub fn render(history: Statement, worths: Valuation? = none) -> Text {
  tracings = Method.all.map(method => tracing.follow(history, method))
  valued: List<Valued?> = tracings.map(traced => worths?.apply(traced))
  basis = if worths is none { "cost" } else { "their worth" }
  clients = labels.of(history.clients())
  assets = labels.of(history.assets())
  has_payouts = history.movements.any(movement => movement is :payout(_, _))

  var sections: List<Text> = [
    "Remaining in the account: {figure(history.balance.units)}\n",
    heading("Recovery: money in the account, and in assets at {basis}")
      + comparison(clients, tracings, valued, has_payouts),
  ]

  surplus_pennies = valued.filter_map(at_worth => at_worth?.surplus_pennies)
  if surplus_pennies.any(column => column.any(pennies => pennies > 0)) {
    sections.push(
      heading("Surplus over what's owed, in nobody's recovery")
        + surpluses(clients, surplus_pennies)
    )
  }

  if has_payouts {
    sections.push(heading("Payouts made with other owners' money") + payouts(clients, tracings))
  }

  for at, method in Method.all {
    sections.push(heading(method.title) + whereabouts(clients, tracings[at], has_payouts))
    if not assets.is_empty() {
      sections.push(asset_owners(assets, clients, tracings[at], valued[at]))
    }
  }

  sections.join("\n")
}

fn comparison(clients: [Text], tracings: [Tracing], valued: [Valued?], has_payouts: Bool) -> Text {
  var titles = payment_titles(has_payouts)
  for method in Method.all { titles.push(method.title) }

  var sheet = Totaled.new("Client", titles)
  for at, client in clients {
    // What a client paid in and was paid is the same under every method.
    var pennies = payments(tracings[0].clients[at], has_payouts)
    for column, traced in tracings {
      pennies.push(match valued[column] {
        some(at_worth) => at_worth.recoveries[at].units
        none => traced.clients[at].recovery().units
      })
    }

    sheet.add(client, pennies)
  }

  sheet.finish()
}

// Has a column of pennies for each method.
fn surpluses(clients: [Text], columns: [List<i128>]) -> Text {
  var sheet = Totaled.new("Client", Method.all.map(method => copy method.title))
  for at, client in clients {
    pennies = columns.map(column => column[at])
    if pennies.any(surplus => surplus > 0) { sheet.add(client, pennies) }
  }

  sheet.finish()
}

// Shows whom the accountants might pursue, by the methods that can say.
fn payouts(clients: [Text], tracings: [Tracing]) -> Text {
  var titles: List<Text> = ["Paid out"], columns = List<List<Amount>>()
  for at, method in Method.all {
    if tracings[at].paid_by_others is some(column) {
      titles.push(method.title)
      columns.push(column)
    }
  }

  var sheet = Totaled.new("Client", titles)
  for at, client in clients {
    var pennies: List<i128> = [tracings[0].clients[at].paid_out.units]
    for column in columns { pennies.push(column[at].units) }
    if pennies[0] > 0 { sheet.add(client, pennies) }
  }

  sheet.finish()
}

fn whereabouts(clients: [Text], traced: Tracing, has_payouts: Bool) -> Text {
  var sheet =
    Totaled.new("Owner", payment_titles(has_payouts) + ["In account", "In assets", "Spent"])
  for_each_owner(clients, traced, (_, owner, share) => {
    sheet.add(
      owner,
      payments(share, has_payouts)
        + [share.in_account.units, share.in_assets().units, share.spent.units],
    )
  })

  sheet.finish()
}

fn payment_titles(has_payouts: Bool) -> List<Text> {
  if has_payouts { ["Paid in", "Paid out"] } else { ["Paid in"] }
}

fn payments(share: Share, has_payouts: Bool) -> List<i128> {
  if has_payouts { [share.paid_in.units, share.paid_out.units] } else { [share.paid_in.units] }
}

fn asset_owners(assets: [Text], clients: [Text], traced: Tracing, valued: Valued?) -> Text {
  var rows: List<List<Text>> = [["Asset", "Owner", "Stake", "Share"]]
  if valued is not none { rows[0].push("Worth") }
  for at, asset in assets {
    cost = traced.firm.stakes[at] + traced.clients.sum(share => share.stakes[at])
    for_each_owner(clients, traced, (number, owner, share) => {
      stake = share.stakes[at]
      if stake > 0 {
        var cells: List<Text> = [asset, owner, figure(stake.units), percentage(stake, cost)]
        if valued is some(at_worth) {
          parts = at_worth.assets[at]
          part = if number == firm { parts.firm } else { parts.clients[number - 1] }
          cells.push(figure(part.units))
        }

        rows.push(cells)
      }
    })
  }

  tables.aligned(rows, label_count: 2)
}

// Visits the clients, and then the firm if it paid anything in, each with their number as an owner.
fn for_each_owner(clients: [Text], traced: Tracing, visit: fn(Size, Str, Share)) {
  for at, client in clients { visit(at + 1, client, traced.clients[at]) }
  if traced.firm.paid_in > 0 { visit(firm, labels.the_firm, traced.firm) }
}

fn percentage(stake: Money, cost: Money) -> Text {
  all: Percent = 100
  percent =
    all.mul_div(stake.units, cost.units, :half_even) else panic("a stake is part of the cost")
  "{percent}%"
}
