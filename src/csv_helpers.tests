// Writes generated steps as CSV, and reads what the parser says of a text.
import ./generated { Step }
import ./money { Money }
import ./statement_csv { parse }

pub fn complaint(text: Str) -> Text {
  _ = parse(text) catch e { return e.text() }
  "accepted"
}

// The header's cells, and then each step's.
pub fn table_of(steps: [Step]) -> List<List<Text>> {
  var rows: List<List<Text>> = [["date", "kind", "amount", "name"]]
  for step in steps {
    amount = Money.units(step.pennies).text()
    rows.push(match step.kind() {
      :client_deposit(client) => ["2024-03-01", "client deposit", amount, client]
      :firm_deposit => ["2024-03-01", "firm deposit", amount, ""]
      :repayment => ["2024-03-01", "repayment", amount, ""]
      :withdrawal => ["2024-03-01", "withdrawal", amount, ""]
      :purchase(asset) => ["2024-03-01", "purchase", amount, asset]
      :payout(client) => ["2024-03-01", "payout", amount, client]
    })
  }

  rows
}

// Puts a column anywhere in the table. Its cells, from the heading down, are picked from `choices`.
pub fn add_column(edit rows: List<List<Text>>, place: u8, picks: [u8], choices: [Text]) {
  for at, edit row in rows {
    row.insert(Int(place) % (row.size + 1), choices[Int(picks.get(at) else 0) % choices.size])
  }
}

pub fn text_of(rows: [List<Text>]) -> Text { rows.map(row => row.join(",") + "\n").join("") }
