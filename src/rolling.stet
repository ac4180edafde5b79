// The rolling charge: every withdrawal reduces all the present owners in proportion to what they
// hold.
import ./ledger { Ledger }
import ./money { Amount }
import ./pro_rata { Series }
import ./statement { Destination, Movement }

pub fn follow(movements: [Movement], owner_count: Size, asset_count: Size) -> Ledger {
  var books = Ledger.new(owner_count, asset_count), series = Series.new(owner_count)
  for movement in movements {
    match movement {
      :deposit(owner, amount) => books.deposit(owner, amount)
      :repayment(amount) => _ = books.repay(amount)
      :withdrawal(to, amount) => withdraw(edit books, edit series, to, amount)
    }
  }

  books
}

pub fn withdraw(edit books: Ledger, edit series: Series, to: Destination, amount: Amount) {
  for owner, part in series.split(amount, books.holdings()) { books.charge(owner, to, part) }
}
