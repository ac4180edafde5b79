// Uses the library directly: Ann's money buys a yacht before Bo pays in, and the yacht then
// loses value.
import time
import ../trace_money { Entry, Method, Statement, Valuation, Worth }

fn main() {
  date = time.Date.of(2024, 1, 5) else panic("that's a date")
  var history = Statement.new()
  history.add(Entry { date, kind: :client_deposit("Ann"), amount: 100 })
  history.add(Entry { date, kind: :purchase("Yacht"), amount: 60 })
  history.add(Entry { date, kind: :client_deposit("Bo"), amount: 100 })
  history.add(Entry { date, kind: :withdrawal, amount: 70 })
  valuation = Valuation.of(history, [Worth { asset: "Yacht", amount: 45 }])

  for method in Method.all {
    traced = trace_money.follow(history, method)
    valued = valuation.apply(traced)
    for at, client in history.clients() {
      share = traced.clients[at]
      Console.print(
        "{method.title}: {client} has {share.in_account}, and {share.stakes[0]} of the yacht"
      )

      part = valued.assets[0].clients[at]
      Console.print("  That's now worth {part}, so {client} recovers {valued.recoveries[at]}")
    }
  }
}
