// The rolling charge: every withdrawal reduces all the present owners in proportion to what they
// hold.
import ./fund { Fund }
import ./ledger { Ledger, destination_at }
import ./money { Amount }
import ./payout_steps {
  halves_make_a_payout, has_taken_over, is_payout, is_pro_rata_payout, is_taken_over_pro_rata,
  take_over_next, take_over_next_pro_rata,
}
import ./pro_rata { Series }
import ./rules { accounts_for, keeps_each_ceiling, spares_later_deposits }
import ./statement { Destination, Movement }
import ./steps { is_pro_rata, is_reached, is_withdrawal, reach_next }

pub fn follow(movements: [Movement], owner_count: Size, asset_count: Size) -> Ledger {
  require owner_count > 0
  claim result.shares.size == owner_count and result.asset_count == asset_count
  claim accounts_for(result, movements)
  claim keeps_each_ceiling(result.shares[1..], movements)
  claim is_reached(result, movements, :pro_rata)
  claim spares_later_deposits(result.shares[1..], movements)

  var books = Ledger.new(owner_count, asset_count), series = Series.new(owner_count)
  for at, movement in movements {
    // Each claim holds of the statement so far.
    invariant books.shares.size == owner_count and books.asset_count == asset_count
    invariant accounts_for(books, movements[..at])
    invariant keeps_each_ceiling(books.shares[1..], movements[..at])
    invariant spares_later_deposits(books.shares[1..], movements[..at])
    invariant is_reached(books, movements[..at], :pro_rata)

    spec before = books
    match movement {
      :deposit(owner, amount) => books.deposit(owner, amount)
      :repayment(amount) => _ = books.repay(amount)
      :withdrawal(to, amount) => withdraw(edit books, edit series, to, amount)
      :payout(client, amount) => pay_out(edit books, edit series, client, amount)
    }

    // This movement was one more allowed step.
    proof reach_next(before, books, movements, at, :pro_rata)
  }

  books
}

fn pay_out(edit books: Ledger, edit series: Series, client: Size, amount: Amount) {
  spec before = old books

  claim is_payout(before, books, client, amount)
  claim is_pro_rata_payout(before, books, client, amount)

  losses = books.pay_out(client, amount)
  spec paid = books
  if not losses.is_empty() { take_over(edit books, edit series, losses) }

  // The client has been paid, and the others have now taken over what they gave up.
  proof halves_make_a_payout(before, paid, books, client, amount, losses)
}

fn take_over(edit books: Ledger, edit series: Series, losses: [Amount]) {
  spec start = old books

  claim has_taken_over(books, start, losses) and is_taken_over_pro_rata(books, start, losses)

  // There can be a loss for every asset, so those who have nothing to be charged are left out once.
  var present = Fund.new(books.holdings())
  for at, loss in losses {
    invariant is_taken_over_pro_rata(books, start, losses[..at])
    invariant present.total() == books.balance()
    invariant every owner, share in books.shares { share.in_account == present.held(owner) }

    spec before = books
    to = destination_at(at)
    if loss > 0 { present.withdraw(edit books, edit series, to, loss) }
    proof take_over_next(start, before, books, losses, to)
    proof take_over_next_pro_rata(start, before, books, losses, to)
  }
}

pub fn withdraw(edit books: Ledger, edit series: Series, to: Destination, amount: Amount) {
  spec before = old books

  claim is_withdrawal(before, books, to, amount) and is_pro_rata(before, books, amount)

  parts = series.split(amount, books.holdings(), to)
  for owner, part in parts {
    invariant books.has_withdrawn(before, to, parts[..owner].sum())
    invariant every i in 0..owner { books.shares[i].has_moved(before.shares[i], to, parts[i]) }
    invariant every i in owner..parts.size { books.shares[i] == before.shares[i] }

    books.charge(owner, to, part)
  }
}
