// First in, first out (the rule in Clayton's Case): the oldest money leaves first.
import ./ledger { Ledger }
import ./money { Amount }
import ./rules { accounts_for, keeps_each_ceiling }
import ./statement { Destination, Movement, firm }
import ./steps { is_reached, is_withdrawal, reach_next }

// What's left of one owner's payment into the account.
type Lot { owner: Size, amount: Amount }

pub fn follow(movements: [Movement], owner_count: Size, asset_count: Size) -> Ledger {
  require owner_count > 0
  claim result.shares.size == owner_count and result.asset_count == asset_count
  claim accounts_for(result, movements)
  claim keeps_each_ceiling(result.shares[1..], movements)
  claim is_reached(result, movements, :any_holder)

  var books = Ledger.new(owner_count, asset_count), lots = Deque<Lot>()
  for at, movement in movements {
    invariant accounts_for(books, movements[..at])
    invariant keeps_each_ceiling(books.shares[1..], movements[..at])
    invariant is_reached(books, movements[..at], :any_holder)

    spec before = books
    match movement {
      :deposit(owner, amount) => {
        books.deposit(owner, amount)
        lots.push_back(Lot { owner, amount })
      }
      :repayment(amount) => queue_repayment(edit lots, books.repay(amount))
      :withdrawal(to, amount) => withdraw(edit books, edit lots, to, amount)
    }

    // This movement was one more allowed step.
    proof reach_next(before, books, movements, at, :any_holder)
  }

  books
}

// Restored money is as young as the repayment. The clients queue in their order, and the firm last.
fn queue_repayment(edit lots: Deque<Lot>, credits: [Amount]) {
  for owner, amount in credits {
    if owner != firm and amount > 0 { lots.push_back(Lot { owner, amount }) }
  }

  if credits[firm] > 0 { lots.push_back(Lot { owner: firm, amount: credits[firm] }) }
}

fn withdraw(edit books: Ledger, edit lots: Deque<Lot>, to: Destination, amount: Amount) {
  claim is_withdrawal(old books, books, to, amount)

  spec before = books
  var unpaid = amount
  while unpaid > 0 {
    invariant is_withdrawal(before, books, to, amount - unpaid)

    oldest = lots.pop_front() else panic("a statement is never overdrawn")
    taken = min(unpaid, oldest.amount)
    books.charge(oldest.owner, to, taken)
    unpaid -= taken
    if taken < oldest.amount {
      lots.push_front(Lot { ..oldest, amount: oldest.amount - taken })
    }
  }
}
