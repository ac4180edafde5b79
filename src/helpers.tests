import time
import ./money { Money }
import ./statement { Entry, Kind, Statement }

pub fn entry(kind: Kind, amount: Money) -> Entry {
  Entry { date: time.Date.of(2024, 3, 1) else panic("that's a date"), kind, amount }
}

// Makes a statement whose entries are all on one day.
pub fn statement_of(entries: [(Kind, Money)]) -> Statement {
  var history = Statement.new()
  for (kind, amount) in entries { history.add(entry(kind, amount)) }
  history
}

// An asset's cost, from the statement and not from the stakes.
pub fn paid_for(history: Statement, asset: Int) -> Money {
  history.movements.sum(movement => match movement {
    :withdrawal(:asset(bought), amount) if bought == asset => amount
    else => 0
  })
}
