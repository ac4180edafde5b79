// Lays out the three methods' results for an accountant to read.
import unicode { Align }
import ./labels
import ./ledger { Share }
import ./money { Money }
import ./statement { Statement }
import ./tracing { Method, Tracing }

type Percent = Decimal(2)

// Compares each client's recovery under the methods, and then shows where each says the money went.
pub fn render(history: Statement) -> Text {
  tracings = Method.all.map(method => tracing.follow(history, method))
  clients = labels.of(history.clients())
  assets = labels.of(history.assets())

  var sections: List<Text> = [
    "Remaining in the account: {figure(history.balance)}\n",
    heading("Recovery: money in the account, and in assets at cost")
      + comparison(clients, tracings),
  ]
  for at, method in Method.all {
    sections.push(heading(method.title) + whereabouts(clients, tracings[at]))
    if not assets.is_empty() { sections.push(asset_owners(assets, clients, tracings[at])) }
  }

  sections.join("\n")
}

fn comparison(clients: [Text], tracings: [Tracing]) -> Text {
  // What a client paid in is the same under every method.
  paid_in = tracings[0].clients.map(share => share.paid_in)

  var rows: List<List<Text>> = [["Client", "Paid in"]], totals: List<Money> = [paid_in.sum()]
  for at, method in Method.all {
    rows[0].push(method.title)
    totals.push(tracings[at].clients.sum(share => share.recovery()))
  }

  for at, client in clients {
    var amounts: List<Money> = [paid_in[at]]
    for traced in tracings { amounts.push(traced.clients[at].recovery()) }
    rows.push(row(client, amounts))
  }

  rows.push(row(labels.total, totals))
  table_of(rows, label_count: 1)
}

fn whereabouts(clients: [Text], traced: Tracing) -> Text {
  var rows: List<List<Text>> = [["Owner", "Paid in", "In account", "In assets", "Spent"]]
  var totals = List<Money>.filled(4, 0)
  for_each_owner(clients, traced, (owner, share) => {
    amounts: List<Money> = [share.paid_in, share.in_account, share.in_assets(), share.spent]
    rows.push(row(owner, amounts))
    for column, amount in amounts { totals[column] += amount }
  })

  rows.push(row(labels.total, totals))
  table_of(rows, label_count: 1)
}

fn asset_owners(assets: [Text], clients: [Text], traced: Tracing) -> Text {
  var rows: List<List<Text>> = [["Asset", "Owner", "Stake", "Share"]]
  for at, asset in assets {
    cost = traced.firm.stakes[at] + traced.clients.sum(share => share.stakes[at])
    for_each_owner(clients, traced, (owner, share) => {
      stake = share.stakes[at]
      if stake > 0 {
        rows.push([asset, owner, figure(stake), percentage(stake, cost)])
      }
    })
  }

  table_of(rows, label_count: 2)
}

// Visits the clients, and then the firm if it paid anything in.
fn for_each_owner(clients: [Text], traced: Tracing, visit: fn(Str, Share)) {
  for at, client in clients { visit(client, traced.clients[at]) }
  if traced.firm.paid_in > 0 { visit(labels.the_firm, traced.firm) }
}

fn heading(title: Str) -> Text { "{title}\n{"-".repeat(title.size)}\n" }

fn figure(amount: Money) -> Text { amount.text().with_commas() }

fn percentage(stake: Money, cost: Money) -> Text {
  all: Percent = 100
  percent =
    all.mul_div(stake.units, cost.units, :half_even) else panic("a stake is part of the cost")
  "{percent}%"
}

fn row(label: Str, amounts: [Money]) -> List<Text> {
  var cells: List<Text> = [label]
  for amount in amounts { cells.push(figure(amount)) }
  cells
}

// Aligns the leading labels to the left, and the figures to the right.
fn table_of(rows: [List<Text>], label_count: Size) -> Text {
  alignments =
    List.filled_by(rows[0].size, at => if at < label_count { Align.left } else { Align.right })
  unicode.format_table(rows, alignments)
}
