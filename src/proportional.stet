// Pari passu: the clients share the final remainder in proportion to what they paid in, whenever
// they paid it. They share the assets and the loss in the same way.
//
// The firm can't simply join them, or its late deposits would restore client money. So the clients
// are first traced as one body, which bears each withdrawal with the firm by what each then holds.
import ./ledger { Ledger, Share }
import ./money { Amount }
import ./pro_rata { Series }
import ./rolling
import ./statement { Movement, firm }

// The owner that stands for all the clients together.
const body = 1

pub fn follow(movements: [Movement], owner_count: Size, asset_count: Size) -> Ledger {
  pooled = rolling.follow(movements.map(pool), owner_count: 2, asset_count)
  var books = Ledger.new(owner_count, asset_count)
  share_out(edit books, pooled.shares[body], client_deposits(movements, owner_count))
  add_firm(edit books, pooled.shares[firm])
  books
}

fn pool(movement: Movement) -> Movement {
  if movement is :deposit(owner, amount) and owner != firm {
    :deposit(body, amount)
  } else {
    movement
  }
}

// Returns what each owner deposited, with 0 for the firm.
fn client_deposits(movements: [Movement], owner_count: Size) -> List<Amount> {
  var deposits = List<Amount>.filled(owner_count, 0)
  for movement in movements {
    if movement is :deposit(owner, amount) and owner != firm { deposits[owner] += amount }
  }

  deposits
}

// Divides the body's share among the clients. The remainder is split first, and the rest of each
// client's money is then charged to the destinations, so that rounding leaves no penny over.
fn share_out(edit books: Ledger, whole: Share, deposits: [Amount]) {
  remainders = pro_rata.split(whole.in_account, deposits)
  for owner, deposit in deposits { books.deposit(owner, deposit - remainders[owner]) }

  var series = Series.new(deposits.size)
  for to in books.destinations() {
    rolling.withdraw(edit books, edit series, to, whole.gone_to(to))
  }

  for owner, remainder in remainders { books.deposit(owner, remainder) }
}

fn add_firm(edit books: Ledger, share: Share) {
  books.deposit(firm, share.paid_in)
  for to in books.destinations() { books.charge(firm, to, share.gone_to(to)) }
}
