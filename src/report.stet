// Lays out the three methods' results for an accountant to read.
import ./labels
import ./ledger { Share }
import ./money { Amount, Money }
import ./statement { Statement }
import ./tables { Totaled, figure, heading }
import ./tracing { Method, Tracing }
import ./valuation { Parts, Valuation }

// Compares each client's recovery under the methods, and then shows where each says the money went.
// Without a valuation, the assets count at cost.
pub fn render(history: Statement, worths: Valuation? = none) -> Text {
  layout = Layout.of(history)
  (basis, findings) = match worths {
    none => ("cost", Method.all.map(method => layout.at_cost(history, method)))
    some(given) =>
      ("their worth", Method.all.map(method => layout.at_worth(history, method, given)))
  }

  var sections: List<Text> = [
    "Remaining in the account: {figure(history.balance.units)}\n",
    layout.recoveries(findings, basis),
  ]

  if findings.any(found => found.has_surplus()) { sections.push(layout.surpluses(findings)) }
  if layout.has_payouts { sections.push(layout.paid_by_others(findings)) }
  for found in take findings {
    sections.push(layout.whereabouts(found))
    if not layout.assets.is_empty() { sections.push(take found.asset_table) }
  }

  sections.join("\n")
}

// What the statement decides about every table: the labels of its rows, and whether payouts show.
type Layout { clients: List<Text>, assets: List<Text>, has_payouts: Bool }

fn Layout.of(history: Statement) -> Layout {
  Layout {
    clients: labels.of(history.clients()),
    assets: labels.of(history.assets()),
    has_payouts: history.movements.any(movement => movement is :payout(_, _)),
  }
}

// What one method found. The last three fields depend on what the assets are worth.
type Finding {
  method: Method,
  traced: Tracing,
  recoveries: List<Amount>,
  surplus_pennies: List<i128>,  // empty at cost, where nobody can have a surplus
  asset_table: Text,
}

fn Finding.title(self) -> Text { @method.title }

fn Finding.has_surplus(self) -> Bool { @surplus_pennies.any(pennies => pennies > 0) }

fn Layout.at_cost(self, history: Statement, method: Method) -> Finding {
  traced = tracing.follow(history, method)
  var rows: List<List<Text>> = [["Asset", "Owner", "Stake", "Share"]]
  @for_each_stake(traced, (cells, _, _) => rows.push(cells))

  Finding {
    method,
    recoveries: traced.clients.map(share => share.recovery()),
    surplus_pennies: [],
    asset_table: tables.aligned(rows, label_count: 2),
    traced,
  }
}

fn Layout.at_worth(self, history: Statement, method: Method, worths: Valuation) -> Finding {
  traced = tracing.follow(history, method)
  valued = worths.apply(traced)
  var rows: List<List<Text>> = [["Asset", "Owner", "Stake", "Share", "Worth"]]
  @for_each_stake(traced, (cells, asset, owner) => {
    rows.push(cells + [figure(owner.part_of(valued.assets[asset]).units)])
  })

  Finding {
    method,
    recoveries: valued.recoveries,
    surplus_pennies: valued.surplus_pennies,
    asset_table: tables.aligned(rows, label_count: 2),
    traced,
  }
}

fn Layout.recoveries(self, findings: [Finding], basis: Str) -> Text {
  titles = @paid_in_and_out_titles() + findings.map(found => found.title())
  var sheet = Totaled.new("Client", titles)
  for at, client in @clients {
    sheet.start_row(client)

    // What a client paid in and was paid is the same under every method.
    @add_paid_in_and_out(edit sheet, findings[0].traced.clients[at])
    for found in findings { sheet.add(found.recoveries[at].units) }
  }

  heading("Recovery: money in the account, and in assets at {basis}") + sheet.finish()
}

fn Layout.surpluses(self, findings: [Finding]) -> Text {
  var sheet = Totaled.new("Client", findings.map(found => found.title()))
  for at, client in @clients {
    if findings.all(found => found.surplus_pennies[at] == 0) { continue }

    sheet.start_row(client)
    for found in findings { sheet.add(found.surplus_pennies[at]) }
  }

  heading("Surplus over what's owed, in nobody's recovery") + sheet.finish()
}

// Shows whom the accountants might pursue, by the methods that can say.
fn Layout.paid_by_others(self, findings: [Finding]) -> Text {
  var titles: List<Text> = ["Paid out"], columns = List<[Amount]>()
  for found in findings {
    if found.traced.paid_by_others is some(column) {
      titles.push(found.title())
      columns.push(column)
    }
  }

  var sheet = Totaled.new("Client", titles)
  for at, client in @clients {
    paid_out = findings[0].traced.clients[at].paid_out
    if paid_out == 0 { continue }

    sheet.start_row(client)
    sheet.add(paid_out.units)
    for column in columns { sheet.add(column[at].units) }
  }

  heading("Payouts made with other owners' money") + sheet.finish()
}

fn Layout.whereabouts(self, found: Finding) -> Text {
  titles = @paid_in_and_out_titles() + ["In account", "In assets", "Spent"]
  var sheet = Totaled.new("Owner", titles)
  @for_each_owner(found.traced, (_, label, share) => {
    sheet.start_row(label)
    @add_paid_in_and_out(edit sheet, share)
    sheet.add(share.in_account.units)
    sheet.add(share.in_assets().units)
    sheet.add(share.spent.units)
  })

  heading(found.method.title) + sheet.finish()
}

fn Layout.paid_in_and_out_titles(self) -> List<Text> {
  if @has_payouts { ["Paid in", "Paid out"] } else { ["Paid in"] }
}

fn Layout.add_paid_in_and_out(self, edit sheet: Totaled, share: Share) {
  sheet.add(share.paid_in.units)
  if @has_payouts { sheet.add(share.paid_out.units) }
}

// A client is known by their position in the statement's `clients()`.
type Owner = client(Size) | firm

fn Owner.part_of(self, parts: Parts) -> Amount {
  match self {
    :client(at) => parts.clients[at]
    :firm => parts.firm
  }
}

// Visits the clients, and then the firm if it paid anything in, each with their label and share.
fn Layout.for_each_owner(self, traced: Tracing, visit: fn(Owner, Str, Share)) {
  for at, client in @clients { visit(:client(at), client, traced.clients[at]) }
  if traced.firm.paid_in > 0 { visit(:firm, labels.the_firm, traced.firm) }
}

// Visits each stake with the cells that describe it, its asset's position and its owner.
fn Layout.for_each_stake(self, traced: Tracing, visit: fn(take List<Text>, Size, Owner)) {
  for at, asset in @assets {
    cost = traced.firm.stakes[at] + traced.clients.sum(share => share.stakes[at])
    @for_each_owner(traced, (owner, label, share) => {
      stake = share.stakes[at]
      if stake > 0 {
        visit([asset, label, figure(stake.units), percentage(stake, cost)], at, owner)
      }
    })
  }
}

type Percent = Decimal(2)

fn percentage(stake: Money, cost: Money) -> Text {
  all: Percent = 100
  percent =
    all.mul_div(stake.units, cost.units, :half_even) else panic("a stake is part of the cost")
  "{percent}%"
}
