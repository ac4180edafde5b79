// Uses the library directly: Ann's money buys a yacht before Bo pays in.
import time
import ../trace_money { Entry, Method, Statement }

fn main() {
  date = time.Date.of(2024, 1, 5) else panic("that's a date")
  var history = Statement.new()
  history.add(Entry { date, kind: :client_deposit("Ann"), amount: 100 })
  history.add(Entry { date, kind: :purchase("Yacht"), amount: 60 })
  history.add(Entry { date, kind: :client_deposit("Bo"), amount: 100 })
  history.add(Entry { date, kind: :withdrawal, amount: 70 })

  for method in Method.all {
    traced = trace_money.follow(history, method)
    for at, client in history.clients() {
      share = traced.clients[at]
      Console.print(
        "{method.title}: {client} has {share.in_account}, and {share.stakes[0]} of the yacht"
      )
    }
  }
}
